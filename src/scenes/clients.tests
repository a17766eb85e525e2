// Who calls the server in a scene.
import server/scenarios { Reply, TestClient, as_user }
import ../main { admin_token }

pub fn with_token(name: Str, token: Str) -> TestClient {
  as_user(name).with_header("authorization", "Bearer {token}")
}

pub fn admin() -> TestClient { with_token("admin", admin_token) }

pub fn contributor(name: Str) -> TestClient {
  with_token(name, admin().post("/contributors/{name}/token", "").text_at("token"))
}

pub fn put(path: Str, body: Str = `{}`) { expect admin().put(path, body).status() is 200 | 204 }

pub fn expect_refused(reply: Reply, field: Str) {
  expect reply.status() == 400 and reply.text_at("field") == field
}
