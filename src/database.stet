import server/db

pub type Migrations {}

// At startup the server runs any of these that it hasn't run before. To change a table, add a step
// at the end, and never edit one that has run.
pub Migrations is db.Schema {
  steps = [
    db.app_id("2ff56205177c2770"),
    db.step(
      "create_feature",
      "create table feature (name text primary key, description text not null)",
    ),
    db.step(
      "create_contributor",
      """
        create table contributor (name text primary key, token_hash bytea not null unique)
        """,
    ),
    db.step(
      "create_browser_version",
      """
        create table browser_version (
          browser text not null,
          version text not null,
          primary key (browser, version))
        """,
    ),
    db.step(
      "create_support",
      """
        create table support (
          feature text not null references feature,
          browser text not null,
          version text not null,
          status text not null check (status in ('supported', 'broken', 'missing')),
          primary key (feature, browser, version),
          foreign key (browser, version) references browser_version);
        create index support_by_version on support (browser, version)
        """,
    ),
    db.step(
      "create_component",
      """
        create table component (name text primary key);
        create table component_need (
          component text not null references component on delete cascade,
          feature text not null references feature,
          primary key (component, feature));
        create index component_need_by_feature on component_need (feature)
        """,
    ),
    db.step(
      "create_fallback",
      """
        create table fallback (name text primary key, bytes bigint not null check (bytes >= 0));
        create table fallback_link (
          fallback text not null references fallback on delete cascade,
          relation text not null check (relation in ('provides', 'needs')),
          feature text not null references feature,
          primary key (fallback, relation, feature));
        create index fallback_link_by_feature on fallback_link (feature)
        """,
    ),
  ]
}
