// The examples in README.md.
import server/scenarios
import ../main { report_of }
import ../tables { cities }
import ./reading { listed_for, table_in }
import ./saved { saved_report }

const small: [u8] = embed "../../examples/small.txt"

test "the small example sends each client to its nearest mirror, as README.md shows"
    with scenarios {
  printed = report_of(small.utf8_lossy())
  expect listed_for("ann", printed)[0].0 == "paris" and listed_for("bob", printed)[0].0 == "boston"
  expect printed == saved_report("small")
}

test "the example of 24 cities ends as README.md says" with scenarios {
  expect report_of(cities()).ends_with("""
    Triples that no geometry could fit: 2
    from   to     via        direct ms  detour ms
    seoul  tokyo  singapore    190.000    146.000
    seoul  tokyo  mumbai       190.000    189.000

    """)
}

test "probing the cities goes as README.md says" with scenarios {
  printed = report_of(cities(), "--probe 3")
  expect printed.contains("""
    Chosen mirrors
    node       mirror     measured ms  probes
    seattle    san-jose        20.000       3

    """)
  expect printed.contains("""
    sydney     singapore       94.000       3
    Probes: 73 sent, 72 answered.

    Extra delay over the nearest mirror
    pick         nearest  further  failed  mean ms  90% ms  worst ms
    recommended       22        2       0    0.958   0.000    21.000
    chosen            24        0       0    0.000   0.000     0.000

    """)
}

test "three neighbors give the cities poor picks, as README.md says" with scenarios {
  printed = report_of(cities(), "--neighbors 3 --probe 1")
  expect table_in(printed, :extra_delay).row("recommended").cell("further") == "15"
}
