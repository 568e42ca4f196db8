// The examples in README.md.
import server/scenarios
import ../main { report_of }
import ../tables { cities }

test "the example ends as README.md says" with scenarios {
  expect report_of(cities()).ends_with("""
    Triples that no geometry could fit: 2
    from   to     via        direct ms  detour ms
    seoul  tokyo  singapore    190.000    146.000
    seoul  tokyo  mumbai       190.000    189.000

    """)
}

test "probing the example goes as README.md says" with scenarios {
  printed = report_of(cities(), "--probe 3")
  expect printed.contains("""
    Chosen mirrors
    node       mirror     measured ms  probes
    seattle    san-jose        20.000       3

    """)
  expect printed.contains("""
    sydney     singapore       94.000       3
    Probes: 73 sent, 72 answered.

    Extra delay over the nearest mirror
    pick         nearest  further  failed  mean ms  90% ms  worst ms
    recommended       22        2       0    0.958   0.000    21.000
    chosen            24        0       0    0.000   0.000     0.000

    """)
}
