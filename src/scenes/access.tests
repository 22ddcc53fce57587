// Nobody outside a study can see it or change it, and no request breaks a rule in `State.rules`.
import server/access_test { Customer }
import server/request_search
import server/scenarios
import ../main { with_server }
import ../protocol { Shows }
import ./lab { Lab, code, new_lab, press }

const observer_routes = [
  "/studies/:study",
  "/studies/:study/trials",
  "/studies/:study/infants/:infant/trials/:trial/coding/*",
  "/studies/:study/infants/:infant/trials/:trial/codings",
].join(" ")

// A customer is one study and its people. The tests below find each route by themselves.
fn set_up_customer(name: Str) -> Customer {
  lab = new_lab(name)
  trials = lab.add_infant("{name}-baby", "{name} group", Shows.all)
  _ = lab.add_infant("{name}-slip", "{name} group", Shows.all)  // This one can be taken back.
  expect lab.take_back("{name}-slip/trials/1").status() == 204
  Lab { path, lead, ann, bo } = lab
  _ = code(ann, trials[1], [(0, :left)])
  _ = code(bo, trials[1], [(0, :left)])
  _ = code(bo, trials[0], [(0, :right)])
  expect press(ann, trials[0], [(0, :left)]).status() == 204
  Customer {
    people: [lead, ann],
    leavers: [(bo, lead.new_request("DELETE", "{path}/observers/{name}-bo", ""))],
    // An observer is refused by every route but these, including any that's added later.
    refused: [(ann, "/studies/:study/* except {observer_routes}")],
  }
}

test "each route keeps studies apart" with scenarios {
  set_time_limit(5m)

  // Account names are public: a lead may add anyone as an observer, even one from another study.
  access_test.run(with_server, set_up_customer, [
    :shared_input("PUT /studies/:study/observers/:name", "name"),
  ])
}

test "no sequence of requests breaks a rule" (seed: request_search.Seed) with scenarios {
  request_search.run(with_server, seed, set_up_customer)
}
