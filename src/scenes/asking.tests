// How a test asks the server for a report.
import json { Json }
import server/scenarios { Reply, TestClient, anonymous }
import ../model { Answer }

pub data Group is Json { browser: Text = "zephyr", version: Text, visitors: Int }

pub data Question is Json {
  components: List<Text>,
  audience: List<Group>,
  max_bytes: Int? = none,
  already_loaded: List<Text>? = none,
}

pub fn Question.ask(self, client: TestClient = anonymous()) -> Reply {
  client.post("/reports", json.encode(self))
}

// Asks with any JSON as one of the fields, such as a null or a value of the wrong type.
pub fn Question.ask_with(self, field: Str, value: Str) -> Reply {
  var fields = json.decode<Map<Text, json.RawJson>>(json.encode(self))
  fields[field] = json.decode<json.RawJson>(value)
  anonymous().post("/reports", json.encode(fields))
}

pub fn Question.report(self) -> Answer { report_in(@ask()) }

// Fails unless the reply is a report.
pub fn report_in(reply: Reply) -> Answer { json.decode_strict<Answer>(reply.body) }

pub fn Question.within(self, max_bytes: Int) -> Question { Question { ..self, max_bytes } }

pub fn Question.having(self, already_loaded: List<Text>) -> Question {
  Question { ..self, already_loaded }
}
