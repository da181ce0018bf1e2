// README.md's example runs as it's shown.
import server/scenarios { run_command }
import /src/main { with_files }

const readme: Str = embed "../../README.md"
const vehicles: Str = embed "../../example/vehicles.csv"
const purchases: Str = embed "../../example/purchases.csv"

test "the README shows all that its example prints" with scenarios {
  expect readme.contains("example/vehicles.csv example/purchases.csv --top-speed 75\n")
  with_files(vehicles, purchases, () => {
    printed = run_command("v.csv p.csv --top-speed 75").stdout
    indented = printed.lines().map(line => "{"    {line}".trim_end()}\n").join("")
    expect readme.contains("prints this:\n\n{indented}\nIt exits")
  })
}
