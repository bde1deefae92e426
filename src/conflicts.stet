// The database's keys refuse a write that would spoil the records. This says why, in the dig's
// words.
import error
import json
import server/http

// A failure with a sentence of its own has values that only the caller may see, such as names.
pub fn respond(request: http.Request, failure: error.Error) -> http.Response {
  if failure.sentence() is some((sentence, values)) {
    var filled = copy sentence
    for (name, value) in values { filled = filled.replace("\{{name}}", value) }
    return http.json(failure.status, json.object().put("error", filled).finish())
  }

  reason = explain(failure.cause) else return http.json_errors(request, failure)
  http.json_errors(request, error.conflict(reason))
}

// Handlers check the ids that they're sent, so a foreign key only refuses a change to a row that's
// in use. The names are those of the constraints in database.stet.
fn explain(cause: error.Cause) -> error.Sentence? {
  match cause {
    :duplicate(index) if index.ends_with("_name") => "That name is taken."
    :duplicate("relation_pair") => "That relation is already recorded."
    :foreign_key("relation_above" | "relation_below") => "That layer is still in a relation."
    :foreign_key("layer_pit") => "That pit still has layers."
    :foreign_key("layer_phase") => "That phase still has layers."
    :foreign_key("find_layer") => "That layer still has finds."
    :foreign_key("find_type") => "That type still has finds."
    :foreign_key("piece_find") => "That find is part of a vessel."
    else => none
  }
}
