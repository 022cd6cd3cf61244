// The refusals that several routes give.
import error

pub fn bad_field(field: Str, take reason: error.Sentence) -> error.Error {
  error.with_field(error.bad_request(reason), field)
}

pub fn over_quota(take reason: error.Sentence) -> error.Error {
  error.conflict(reason, code: "over_quota")
}

pub fn wrong_stage(take reason: error.Sentence) -> error.Error {
  error.conflict(reason, code: "wrong_stage")
}
