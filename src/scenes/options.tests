// Which command lines are refused.
import server/scenarios { CommandResult, Peers, peer_address, run_command, write_file }
import /src/main { with_servers }
import ./runs { gave_up, routewatch, was_refused }
import ./servers { healthy_servers }

with scenarios, Peers = healthy_servers()

test "a bad command line exits with 2" {
  with_servers(() => {
    expect run_command("").exit_code == 2
    expect routewatch(each("--days -1", "--timeout 0s")).exit_code == 2
    expect run_command("--collector nonsense --registry http://registry.example") == CommandResult {
      exit_code: 2,
      stderr: "routewatch: --collector has to be an http:// or https:// URL\n",
    }
  })
}

test "an option that's missing, unknown or has a bad value is named before any call" {
  with_servers(() => {
    collector = "--collector {peer_address("collector")}"
    expect was_refused(run_command(collector), "--registry")
    expect was_refused(run_command("{collector} --registry ftp://127.0.0.1:1/r"), "--registry")
    expect was_refused(routewatch("--days -1"), "--days")
    expect was_refused(routewatch("--timeout 0s"), "--timeout")
    expect was_refused(routewatch("--dyas 7"), "--dyas")
  })
}

test "a second members file or server is refused, and doesn't replace the first" {
  with_servers(() => {
    write_file("south.txt", "AS64502 South\n")
    write_file("north.txt", "AS64501 North\n")
    run = routewatch("--members south.txt --members north.txt")
    expect was_refused(run, "--members was given twice")

    options = "--only 10.1.0.0/16 --only 10.2.0.0/16 --registry http://127.0.0.1:1/other"
    expect was_refused(routewatch(options), "--registry was given twice")
  })
}

test "no option but --only can be given twice, even with the same value" {
  with_servers(() => {
    write_file("members.txt", "AS1 North\n")
    (option, value) = each(
      ("--collector", peer_address("collector")),
      ("--registry", peer_address("registry")),
      ("--days", "30"),
      ("--timeout", "60s"),
      ("--members", "members.txt"),
    )
    again = "{option}{each(" ", "=")}{value}"
    run = routewatch("--days 30 --timeout 60s --members members.txt {again}")
    expect was_refused(run, "{option} was given twice")
  })
}

test "the same URL for both servers is refused" {
  with_servers(() => {
    run = run_command(
      each(
        "--collector http://127.0.0.1:1/registry --registry http://127.0.0.1:1/registry",
        "--collector http://127.0.0.1:1/registry/ --registry http://127.0.0.1:1/registry",
        "--days 7 --registry https://127.0.0.1:1/ --collector https://127.0.0.1:1",
      )
    )
    expect run == CommandResult {
      exit_code: 2,
      stderr: "routewatch: --collector and --registry are the same URL\n",
    }
  })
}

test "one server isn't asked anything in both roles, however many slashes end its URL" {
  with_servers(() => {
    url = "{peer_address(each("collector", "registry"))}{each("", "/data")}"
    (first, second) = (url + "/".repeat(each(0..3)), url + "/".repeat(each(0..3)))
    run = run_command("--collector {first} --registry {second}")
    expect was_refused(run, "same")
  })
}

test "a URL that's below the other isn't the same" {
  with_servers(() => {
    run = run_command(
      "--collector http://127.0.0.1:1/data/routes --registry http://127.0.0.1:1/data"
    )
    expect gave_up(run) and run.stderr.contains("can't read the collector")
  })
}
