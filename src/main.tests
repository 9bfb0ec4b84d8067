// Tests of the whole server. Each feature's own scenes are beside its module.
import server/access_test { Customer }
import server/request_search
import server/scenarios
import ./club { signed_in, with_server }

fn set_up_club(_name: Str) -> Customer { Customer { people: [signed_in("sue")] } }

// This sends thousands of generated requests, and fails if one breaks a rule in state.stet, causes
// a panic or gets a 500.
test "no sequence of requests breaks a rule" (seed: request_search.Seed) with scenarios {
  request_search.run(with_server, seed, set_up_club)
}
