// How a test asks the server for a report.
import json { Json }
import server/scenarios { Reply, anonymous }
import ./model { Answer }

pub data Group is Json { browser: Text = "zephyr", version: Text, visitors: Int }

pub data Question is Json {
  components: List<Text>,
  audience: List<Group>,
  max_bytes: Int? = none,
  already_loaded: List<Text>? = none,
}

pub fn Question.ask(self) -> Reply { anonymous().post("/reports", json.encode(self)) }

// Asks, and fails unless the reply is a report.
pub fn Question.report(self) -> Answer { json.decode_strict<Answer>(@ask().body) }

pub fn Question.within(self, max_bytes: Int) -> Question { Question { ..self, max_bytes } }

pub fn Question.having(self, already_loaded: List<Text>) -> Question {
  Question { ..self, already_loaded }
}
