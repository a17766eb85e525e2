// The routes for components, and the features that each needs.
import error
import json { Json }
import sql { Row }
import server/db { Page, Tx }
import server/http { Anyone }
import server/owned
import server/verbs { Verbs }
import ./access { Contributor }
import ./catalog { Component }
import ./features
import ./name { Name }

pub fn add_routes(edit router: http.Router<access.Identity>) {
  router.read("GET /components", list_components)
  router.read("GET /components/:name", show_component)
  router.change("PUT /components/:name", put_component)
  router.change("DELETE /components/:name", delete_component)
}

pub fn rows() -> sql.Rows<Component> {
  """
    select c.name,
      array(
        select n.feature from {access.component_needs()} n
        where n.component = c.name order by n.feature collate "C") as needs
    from {access.components()} c
    """
}

fn list_components(_: Anyone, paging: owned.Wanted<100>) -> Page<Component> {
  db.page<Component>(rows(), "name", paging.page())
}

fn show_component(_: Anyone, name: Name) -> Component {
  error.found(db.one<Component>("select * from {rows()} where name = {name}"))
}

type Needs = List<Name> where it.size <= 200

// `needs` has no default, since leaving it out would say that the component works everywhere.
data ComponentInput is Json { needs: Needs }
data NeedRow is Row { component: Text, feature: Text }

fn put_component(by: Contributor, edit tx: Tx, name: Name, input: ComponentInput) -> Component {
  needs = features.checked(edit tx, "needs", input.needs)
  tx.execute(
    "insert into {access.components_to_edit(by)} (name) values ({name}) on conflict (name) do nothing"
  )

  need_rows = access.component_needs_to_edit(by)
  tx.execute("delete from {need_rows} where component = {name}")
  _ = tx.insert_all(need_rows, needs.map(feature => NeedRow { component: name, feature }))
  Component { name, needs }
}

fn delete_component(by: Contributor, edit tx: Tx, name: Name) {
  tx.must_change("delete from {access.components_to_edit(by)} where name = {name}")
}
