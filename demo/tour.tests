const program: [u8] = embed "tour.stet"
const readme: [u8] = embed "../README.md"

test "each line prints what its comment says" {
  main()
  lines = program.utf8_lossy().lines().filter(line => line.contains("Console.print"))
  expect lines.size == Console.print.calls.size
  for position, line in lines {
    expect line.ends_with("// {Console.print.calls[position].args.t}")
  }
}

test "README.md shows this program, as a user would import it" {
  (_, code) = program.cut_bytes("import pollwake")
  expect code is some(rest) and readme.contains(concat(["import local/pollwake", rest]))
}
