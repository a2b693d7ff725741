// These tests run the real main on a simulated machine.
import server/scenarios { CommandResult, run_command }

const moon = "--gm 96200 --radius 6200 --reach 32000"

// The flights are short and rough, to keep the tests quick.
const rough = "{moon} --speed 8 --flight 40m --steps 2 --samples 1"
const rough_heading = "speeds up to 8 m/s, flights of 2400 s in 2 steps\n"

fn with_tool(scene: fn()) { scenarios.run(main, autostart: false, scene) }

test "it prints each depth's boxes, and counts them on standard error" with scenarios {
  with_tool(() => {
    expect run_command("{rough} --depth 2") == CommandResult {
      stdout: """
        depth,key,x_min,x_max,y_min,y_max,vx_min,vx_max,vy_min,vy_max
        1,2,-32000,0,-32000,32000,-8,8,-8,8
        1,3,0,32000,-32000,32000,-8,8,-8,8
        2,4,-32000,0,-32000,0,-8,8,-8,8
        2,5,-32000,0,0,32000,-8,8,-8,8
        2,6,0,32000,-32000,0,-8,8,-8,8
        2,7,0,32000,0,32000,-8,8,-8,8

        """,
      stderr: "{rough_heading}depth 1: kept 2 of 2 boxes\ndepth 2: kept 4 of 4 boxes\n",
    }
  })
}

test "at the memory limit it gives what a shallower run would, and says why" with scenarios {
  with_tool(() => {
    limited = run_command("{rough} --memory 4K")
    shallow = run_command("{rough} --depth 7")
    expect limited == CommandResult {
      stdout: shallow.stdout,
      stderr: "{shallow.stderr}stopped at the memory limit: depth 7 is complete, and depth 8 needs --memory 4629\n",
    }
  })
}

test "--last prints only the last complete depth, however the search ends" with scenarios {
  with_tool(() => {
    every_depth = run_command("{rough} --format keys --depth 7").stdout.lines()
    expected = ["depth,key"] + every_depth.filter(line => line.starts_with("7,"))
    expect expected.size > 100
    expect run_command("{rough} --format keys --last --depth 7").stdout.lines() == expected
    expect run_command("{rough} --format keys --last --memory 4K").stdout.lines() == expected
  })
}

test "it says when no sampled path lingers" with scenarios {
  with_tool(() => {
    // Nothing this slow can stay off the moon.
    result = run_command(
      "--gm 96200 --radius 6200 --reach 7000 --speed 0.1 --flight 1h --steps 4 --samples 1"
    )
    expect result.exit_code == 0 and result.stdout == Format.boxes.header
    expect result.stderr.ends_with(
      "depth 1: kept 0 of 2 boxes\nstopped: no sampled path lingers, but more --samples may find one\n"
    )
  })
}

test "with --stay it prints starts, and counts them just after each depth's boxes" with scenarios {
  with_tool(() => {
    options = "--gm 96200 --radius 6200 --reach 12000 --speed 3 --samples 1 --flight 300ms"
    expect run_command("{options} --depth 1 --stay 2100ms") == CommandResult {
      stdout: """
        depth,key,x,y,vx,vy,stayed,tried,nearest,farthest
        1,2,-11953.125,11906.25,1.6171875,0.4453125,6471,8192,16870,16870
        1,3,11953.125,-11906.25,-1.1484375,0.3046875,6470,8192,16870,16870

        """,
      stderr: """
        speeds up to 3 m/s, flights of 0.3 s in 1 steps
        stays of 7 flights
        depth 1: kept 2 of 2 boxes
        depth 1: 12941 of 16384 samples stay, in 2 boxes

        """,
    }
  })
}

test "--best prints only the best rows, and still counts them all" with scenarios {
  with_tool(() => {
    options = "--gm 96200 --radius 6200 --reach 12000 --speed 3 --samples 1 --flight 300ms"
    all = run_command("{options} --depth 1 --stay 2100ms")
    expect run_command("{options} --depth 1 --stay 2100ms --best 1") == CommandResult {
      stdout: "{output.stays_header}1,2,-11953.125,11906.25,1.6171875,0.4453125,6471,8192,16870,16870\n",
      stderr: all.stderr,
    }
  })
}

test "a depth that keeps no box still counts its stays, before it says why it stops"
    with scenarios {
  with_tool(() => {
    result = run_command(
      "--gm 96200 --radius 6200 --reach 7000 --speed 0.1 --flight 1h --steps 4 --samples 1 --stay 2h --last"
    )
    expect result.exit_code == 0 and result.stdout == output.stays_header
    expect result.stderr.contains(
      "depth 1: kept 0 of 2 boxes\ndepth 1: 0 of 0 samples stay, in 0 boxes\nstopped: no sampled"
    )
  })
}

test "--help advises a small reach" with scenarios {
  with_tool(() => {
    help = run_command("--help").stdout.words().list().join(" ")
    expect help.contains("use the smallest reach that the mission allows")
  })
}

table BadLine  | arguments: Text                                | complaint: Str {
  no_moon      | "--reach 5 --radius 1"                         | "--gm is needed"
  negative     | "--gm -1 --radius 1 --reach 5"                 | "--gm: has to be from 1e-12 to 1e24"
  still        | "{moon} --speed 0"                             | "--speed: has to be from 1e-12 to 1e24"
  not_a_number | "{moon} --speed nan"                           | "--speed has to be a number"
  inside_moon  | "--gm 1 --radius 5 --reach 5"                  | "--reach has to be above --radius"
  no_period    | "{moon} --period 0s"                           | "--period: has to be more than 0"
  no_steps     | "{moon} --steps 0"                             | "--steps must be at least 1"
  no_samples   | "{moon} --samples 0"                           | "--samples must be 1 to 4096"
  too_deep     | "{moon} --depth 61"                            | "--depth must be 1 to 60"
  tiny_memory  | "{moon} --memory 4095"                         | "--memory has to be a size from 4K to 64G"
  huge_memory  | "{moon} --memory 65G"                          | "--memory has to be a size from 4K to 64G"
  odd_memory   | "{moon} --memory lots"                         | "--memory has to be a size from 4K to 64G"
  no_stay      | "{moon} --stay 0s"                             | "--stay: has to be more than 0"
  past_stay    | "{moon} --stay -1d"                            | "--stay has to be a length of time"
  long_stay    | "{moon} --flight 1s --depth 1 --stay 1000001s" | "--stay has to be at most 1000000 flights"
  stay_boxes   | "{moon} --stay 1d --format boxes"              | "--stay can't be used with --format"
  stay_paths   | "{moon} --format paths --stay 1d"              | "--stay can't be used with --format"
  stay_keys    | "{moon} --format keys --stay 1d"               | "--stay can't be used with --format"
  best_alone   | "{moon} --depth 2 --best 5"                    | "--best can't be used without --stay"
  best_keys    | "{moon} --format keys --best 0"                | "--best can't be used without --stay"
  no_best      | "{moon} --depth 2 --stay 1d --best 0"          | "--best has to be a whole number"
  minus_best   | "{moon} --stay 1d --best -1"                   | "--best has to be a whole number"
  part_best    | "{moon} --stay 1d --best 2.5"                  | "--best has to be a whole number"
}

test "a search that would never end is refused at once, with the options to look at"
    with scenarios {
  with_tool(() => {
    result = run_command("--gm 96200 --radius 6200 --reach 6.2e12 --depth 4")
    expect result.exit_code == 2 and result.stdout == "" and not result.stderr.contains("speeds up")
    expect ["--reach", "--flight", "--steps"].all(option => result.stderr.contains(option))
  })
}

test "a bad command line is refused with its reason" with scenarios {
  line = each(BadLine.all)
  with_tool(() => {
    result = run_command(line.arguments)
    expect result.exit_code == 2 and result.stdout == ""
    expect result.stderr.contains(line.complaint)
  })
}
