import server/scenarios { run_command }
import ./main

with scenarios

test "settings that can't work are refused" {
  flags = each(
    "--k 0",
    "--k 32768",
    "--w 0",
    "--t3 0s",
    "--t1 10s",
    "--capacity-kwh 0",
    "--initial-percent 95",
    "--min-percent 50 --max-percent 50",
    "--common-address 65535",
    "--control-room desk",
    "--control-room 127.0.0.1:2404",
    "--control-room 127.0.0.0/8",
    "--control-room 127.0.0.1,127.0.0.2",
    "--control-room [::1]",
    "--control-room=",
    "--meter-period 0s",
    "--meter-period 1500ms",
    "--meter-period 7s",
    "--meter-period 48h",
    "--meter-period=-1s",
  )
  scenarios.run(main.main, autostart: false, () => {
    expect run_command("--listen 127.0.0.1:8090 {flags}").exit_code == 2
  })
}
