fn command_in(line: Str) -> Command? {
  lines = parse(line) catch _ { return none }
  lines[0].command
}

test command_in {
  "join 20"                 => :join(20, none)
  "join 3 via node 0"       => :join(3, 0)
  "crash node 7"            => :crash(:node(7))
  "restart 100%"            => :restart(:share(100), false)
  "restart node 3"          => :restart(:node(3), false)
  "restart node 3 warm"     => :restart(:node(3), true)
  "restart 50% warm"        => :restart(:share(50), true)
  "partition node 3"        => :partition(:node(3))
  "partition nodes 3 to 3"  => :partition(:range(3, 3))
  "partition nodes 9 to 10" => :partition(:range(9, 10))
  "partition 30%"           => :partition(:share(30))
  "heal"                    => :heal
  "loss 0%"                 => :loss(0)
  "repeat 5%"               => :repeat(5)
  "delay 30% up to 8"       => :delay(30, 8)
  "run 10"                  => :run(10, none)
  "run 10 report every 2"   => :run(10, 2)
  "settle"                  => :settle
  "report"                  => :report
  "sides"                   => :sides
  "show"                    => :show(none)
  "show node 4"             => :show(4)
  "trace links"             => :trace(:links)
  "trace all"               => none
  "join -1"                 => none
  "join 4294967296"         => none
  "crash 7"                 => none
  "crash nodes 1 to 2"      => none
  "crash node 3 warm"       => none
  "restart warm"            => none
  "restart node warm"       => none
  "restart warm 50%"        => none
  "restart 50% cold"        => none
  "restart 50% warm warm"   => none
  "partition"               => none
  "partition nodes 2 to 1"  => none
  "partition 101%"          => none
  "heal node 1"             => none
  "loss 101%"               => none
  "delay 30% up to 0"       => none
  "run 10 report every 0"   => none
  "settle now"              => none
}

expect parse("# a comment\n\n  settle\t# another\r\n") == [Line { number: 3, command: :settle }]
expect parse("report\nloss 5") fails Mistake { line_number: 2, message: "expected loss PERCENT%" }
expect parse("jion 5") fails Mistake { line_number: 1, .. }
