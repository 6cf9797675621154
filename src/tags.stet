// Keeps a write from undoing a change that its sender hasn't read. A tag is the hash of a reply's
// body, so it changes just when that does, and every copy of the service gives the same one.
import codec
import error
import json { Json }
import sha256
import server/http

fn version_of(body: Str) -> http.Version { http.Version { tag: codec.hex(sha256.sha256(body)) } }

// The value's JSON, with its ETag.
pub fn reply<T: Json>(value: T) -> http.Response {
  body = json.encode(value)
  etag = version_of(body).etag()
  http.json(200, body).header("etag", etag)
}

// Fails with 412 if the request has an If-Match that doesn't match. `find` returns what a read
// would reply with, if anything. It has to use the write's own transaction, or writers could race.
pub fn check_unchanged<T: Json>(request: http.Request, find: fn() -> T? fails error.Error) {
  if request.header("if-match") is none { return }
  current = find().map(value => version_of(json.encode(value)))
  if request.check_preconditions(current) is :precondition_failed {
    fail error.new(412, "this has changed, so read it again", code: "changed_since_read")
  }
}
