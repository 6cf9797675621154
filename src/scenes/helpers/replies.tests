// Reads and checks the service's replies.
import server/scenarios { Reply }

// Lets a test write a reply's exact JSON on several lines.
pub fn one_line(body: Str) -> Text { body.replace("\n", "") }

pub fn refused_field(reply: Reply) -> Text {
  expect reply.status() == 400
  reply.text_at("field")
}
