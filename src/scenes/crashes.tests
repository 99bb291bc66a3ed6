// No request gets a 500.
import server/request_search
import /src/main { with_server }
import ./helpers/customers { set_up_planner }

with main

test "no sequence of requests gets a 500" (seed: request_search.Seed) {
  set_time_limit(5m)
  request_search.run(with_server, seed, set_up_planner)
}
