// Tables with missing routes, and the rates of loss and of duplicates on each route.
import server/scenarios
import ../main { report_of }
import ../tables { pair, star, table_text, triangle }
import ./reading { listed_for, table_in }
import ./saved { saved_report }

test "clients that only have a route to a hub all ping it" with scenarios {
  printed = report_of(star + "mirrors hub", "--duration 1s --seed 22")
  expect table_in(printed, :coordinates).column("replies") == ["1", "1", "1", "1"]
  for client in ["a", "b", "c"] { expect listed_for(client, printed) == [("hub", "80.000")] }
  expect printed == saved_report("hub")
}

test "195 clients whose only routes are to 5 mirrors all get recommendations" with scenarios {
  table = table_text(200, (a, b) => if (a < 5) == (b < 5) { none } else { F64(20 + (a + b) % 50) })
  input = "mirrors n0 n1 n2 n3 n4\n" + table
  printed = report_of(input, "--duration 20s")
  for mirror in 0..5 { expect listed_for("n{mirror}", printed) == [] }
  expect printed.count("(none)") == 5 and table_in(printed, :recommended).rows.size == 5 + 195 * 2
  expect printed.starts_with("200 nodes sent 4,000 pings in 20s.\nReplies: 4,000 counted,")
}

test "two groups keep their pings and their recommendations to themselves" with scenarios {
  input = """
    node a 0 40 - -
    node b 40 0 - -
    node c - - 0 60
    node d - - 60 0
    mirrors b d
    """
  printed = report_of(input, "--duration 20s --seed 79")
  expect printed.starts_with("4 nodes sent 80 pings in 20s.\nReplies: 80 counted,")
  expect table_in(printed, :recommended).column("mirror") == ["b", "(none)", "d", "(none)"]
  expect printed == saved_report("two-groups")
}

test "a route that's added before the end is pinged, and a node with no route sends nothing"
    with scenarios {
  input = """
    node a 0 - -
    node b - 0 -
    node c - - 0
    at 5s route a b 50
    at 10s route b c 50
    """
  printed = report_of(input, "--duration 10s --seed 9")
  expect printed.starts_with("3 nodes sent 20 pings in 10s.")
  expect table_in(printed, :coordinates).column("replies") == ["5", "5", "0"]
  expect printed == saved_report("added-route")
}

test "a lone node's report comes at once, however long the run" with scenarios {
  printed = report_of("node a 0", "--duration 1000y")
  expect printed.starts_with("1 node sent 0 pings in 8760000h0m0s.")
  expect printed == saved_report("lone-node")
}

test "with no route before the end, the report comes at once, whatever the interval"
    with scenarios {
  input = """
    node a 0 -
    node b - 0
    at 5m restart a
    at 1h route a b -
    at 1000y route a b 10
    """
  printed = report_of(input, "--duration 1000y --interval 1us --probe 1")
  expect printed.starts_with("2 nodes sent 0 pings in 8760000h0m0s.")
  expect printed == saved_report("no-routes")
}

test "a route's own loss outlasts a loss for every route on the next line" with scenarios {
  input = pair(50) + """
    loss 100% a b
    loss 0%
    """
  printed = report_of(input, "--duration 10s")
  expect printed.contains("Replies: 0 counted, 0 ignored")
  expect printed == saved_report("own-loss")
}

test "a route's own duplicates win at the same time, and are replaced at a later one"
    with scenarios {
  input = pair(50) + """
    at 5s duplicate 100% a b
    at 5s duplicate 0%
    at 8s duplicate 0%
    """
  printed = report_of(input, "--duration 10s")

  // The six pings from 5s to 8s each get three replies too many.
  expect printed.contains("Replies: 20 counted, 18 ignored")
  expect printed == saved_report("own-duplicates")
}

test "swapping a route's rate with one for every route doesn't change the report" with scenarios {
  kind = each("loss", "duplicate")
  (own_time, general_time) = each(("", ""), ("", "at 0s"), ("at 0s", ""), ("at 4s", "at 4000ms"))
  (own_rate, general_rate) = each((100, 0), (0, 100), (60, 20))
  own = "{own_time} {kind} {own_rate}% b a\n"
  general = "{general_time} {kind} {general_rate}%\n"
  between = "at 7s {kind} 5%\n{own_time} route a c 25\n"
  expect report_of(triangle + own + between + general, "--duration 10s")
    == report_of(triangle + general + between + own, "--duration 10s")
}
