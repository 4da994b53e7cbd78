// Files and options that the command can't use. Bad loads are in loads.tests.
import server/scenarios { run_command, write_file }
import ../main { with_tool }
import ../samples { edited, truck_json }
import ./helpers {
  at_elk_creek, at_turnout, bad_input, elk_flats, ending_at, from_turnout, lower_canyon,
  option_error, upper_canyon, write_route, write_slow_canyon,
}

test "bad input exits with 2, and says where it is" with scenarios {
  with_tool(() => {
    expect run_command("x route.json") == bad_input("x: no such file or folder")
    write_file("bad.json", edited(truck_json, "5400", "0"))
    expect run_command("bad.json route.json")
      == bad_input(`bad.json: "axles[0].load_kg": must be 100 to 1000000 kg, in digits alone`)
    expect run_command("truck.json").exit_code == 2
    expect run_command("truck.json route.json --step 0").exit_code == 2
    expect run_command("truck.json route.json --width 1").exit_code == 2
  })
}

test "a misspelled field is refused, with the name that was meant" with scenarios {
  with_tool(() => {
    write_file("truck.json", edited(truck_json, "engine_percent", "engine_pct"))
    expect option_error("").ends_with("Did you mean engine_percent?")
  })
}

test "a file's temperature that's out of range is refused, with the range" with scenarios {
  with_tool(() => {
    write_file("truck.json", edited(truck_json, `"limit_c": 260`, `"limit_c": 1001`))
    expect run_command("truck.json route.json")
      == bad_input(`truck.json: "limit_c": must be -100.0 to 1000.0`)
  })
}

test "bad temperatures exit with 2" with scenarios {
  temps = each("60,60,60,60", "60,60,60,60,1001", "60,60,hot,60,60")
  with_tool(() => {
    expect run_command("truck.json route.json --temps {temps}")
      == bad_input("--temps needs 5 temperatures, one for each axle, in C from -100 to 1000")
  })
}

test "an option that's missing or out of range is named" with scenarios {
  (options, message) = each(
    (`--from "Miner's turnout"`, "--from needs --temps"),
    ("--temps 60,60,60,60,60 --waited 0", "--waited needs --from"),
    (`--from "Miner's turnout" --temps 60,60,60,60,60 --waited -1`, "--waited"),
    (`--from "Miner's turnout" --temps 60,60,60,60,60 --waited 1441`, "--waited"),
    (`--from "Miner's turnout" --temps 60,60,60,60,60 --waited 2.5`, "--waited"),
  )

  with_tool(() => { expect option_error(options).contains(message) })
}

test "a rest's option that's missing or out of range is named" with scenarios {
  (options, message) = each(
    ("--rest 15", "--rest needs --rest-at"),
    ("--rest-at x", "--rest-at needs --rest"),
    ("--rest 0 --rest-at x", "--rest must be "),
    ("--rest 1441 --rest-at x", "--rest must be "),
    ("--rest 2.5 --rest-at x", "--rest has to be an integer"),
  )

  with_tool(() => {
    write_slow_canyon()
    expect option_error(options).contains(message)
  })
}

test "--from has to name just one pullout, with road after it" with scenarios {
  temps = "--temps 170,188,190,181,183"
  with_tool(() => {
    expect run_command(`truck.json route.json --from "miner's turnout" ` + temps)
      == bad_input("--from: no pullout has that name")
    write_route([upper_canyon(), ending_at(lower_canyon(), "Miner's turnout", 10), elk_flats()])
    expect from_turnout(temps) == bad_input("--from: several pullouts have that name")
    write_route([upper_canyon(), upper_canyon()])
    expect from_turnout(temps) == bad_input("--from: several pullouts have that name")
    write_route([lower_canyon(), upper_canyon()])
    expect from_turnout(temps) == bad_input("--from: that pullout is at the end of the route")
  })
}

test "--rest-at has to name just one pullout, between the truck and the end" with scenarios {
  with_tool(() => {
    resting = "truck.json route.json --rest 15"
    expect run_command(resting + ` --rest-at "miner's turnout"`)
      == bad_input("--rest-at: no pullout has that name")
    write_route([upper_canyon(), upper_canyon(), elk_flats()])
    expect run_command(resting + at_turnout)
      == bad_input("--rest-at: several pullouts have that name")
    write_route([lower_canyon(), upper_canyon()])
    expect run_command(resting + at_turnout)
      == bad_input("--rest-at: that pullout is at the end of the route")
    write_slow_canyon(has_flats: true)
    expect run_command(
      resting + at_turnout + ` --from "Elk Creek rest area" --temps 70,85,88,80,81`
    ) == bad_input("--rest-at: that pullout is behind the truck")
  })
}

test "a second rest is refused" with scenarios {
  with_tool(() => {
    write_slow_canyon(has_flats: true)
    expect option_error("--rest 30{at_elk_creek} --rest 15{at_turnout}")
      == "brakes: --rest was given twice (see --help)"
  })
}

test "any option that's given twice is refused, even with the same value" with scenarios {
  options = [
    ("--loads", "5400,7700,7700,7300,7300"),
    ("--temps", "70,85,88,80,81"),
    ("--from", `"Miner's turnout"`),
    ("--waited", "0"),
    ("--rest", "15"),
    ("--rest-at", `"Miner's turnout"`),
    ("--step", "5"),
    ("--width", "256"),
  ]

  once = options.map(((name, value)) => "{name} {value}").join(" ")
  with_tool(() => {
    write_slow_canyon()
    expect run_command("truck.json route.json {once}").exit_code == 0
    for (name, value) in options {
      expect option_error("{once} {name} {value}") == "brakes: {name} was given twice (see --help)"
      expect option_error("{name}={value} {once}") == "brakes: {name} was given twice (see --help)"
    }
  })
}
