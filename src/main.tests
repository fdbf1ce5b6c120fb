// These tests run the real main on a simulated disk, network and clock.
import json
import server/scenarios { run_command, write_file }
import ./samples { hospital }

with scenarios

test "check says whether a roster can be used" {
  scenarios.run(main, autostart: false, files: [("roster.json", json.encode(hospital()))], () => {
    expect run_command("check roster.json").stdout
      == "The roster is valid, with 2 roles and 5 people.\n"
    expect run_command("check missing.json").exit_code == 1

    write_file("roster.json", json.encode(hospital()).replace("202", "201"))
    refused = run_command("check roster.json")
    expect refused.exit_code == 1 and refused.stderr == "dutyphone: the number 201 is used twice\n"
  })
}
