// Starting on the data of earlier builds.
import codec
import server/scenarios { checkpoint, send_sigterm, start }
import ../main {
  Stop, announcements, command, expect_waiting, plant_records, restart, send_commands,
  send_readings, with_server,
}

with scenarios

// Starts the server again on records that an earlier build wrote, which are given in hex.
fn upgrade_from(records: [Text]) {
  send_sigterm()
  plant_records(records.map(record => codec.from_hex(record) else panic("that isn't hex")))
  start([])
}

test "a journal in the first layout still opens, and shows the same statuses" {
  records: List<Text> = [
    "c28889414182a051c78219e02e191027",            // REGISTER A 12000 10000
    "c28207414183447cd8c62bd319e02e19e80301",      // A 1 1000 12000
    "c28207414183447cd8c62bd319102719881302",      // A 2 5000 10000
    "c28207414283447cd8c62bd3191027198813198813",  // B 5000 5000 10000
    "c28889414282a051c78219e02e191027",            // REGISTER B 12000 10000
    "c28207414283447cd8c62bd319f82a19c41300",      // B 0 5060 11000
  ]

  with_server(() => {
    since = checkpoint()
    upgrade_from(records)
    common = "time=5000 static=12000 shutoff=10000 residual=2000 percent=0.0"
    expect command("STATUS") == """
      OK 2
      A recovered readings=2 level=10000 sequence=2 {common} recovered_at=1000
      B recovering readings=2 level=10000 sequence=5000 {common}

      """
    send_commands(["REGISTER A 12000 10000"])
    expect announcements(since) == ""
  })
}

test "a journal from before DROP still opens, and shows the same status" {
  records: List<Text> = [
    "c28889414183a051bc7dc78219e02e198813191027",  // REGISTER A 12000 10000 5000
    "c235144141195802",                            // HOLD A 600
    "c28207414183447cd8c62bd3197c2e197017198403",  // A 900 6000 11900
    "c28207414183447cd8c62bd319862e199c1800",      // A 0 6300 11910
    "c190194141",                                  // RESYNC A
  ]

  with_server(() => {
    upgrade_from(records)
    expect command("STATUS")
      == "OK 1\nA recovering readings=2 level=11910 sequence=0 time=6300 static=12000"
        + " shutoff=10000 shutoff_at=5000 residual=90 percent=95.5 hold=600 held=300\n"
  })
}

test "an upgrade keeps the latest reading that an earlier build took from a clock set back" {
  records: List<Text> = [
    "c28889414a83a051bc7dc78219e02e198813191027",  // REGISTER J 12000 10000 5000
    "c28207414a83447cd8c62bd319042919701701",      // J 1 6000 10500
    "c28207414a83447cd8c62bd319ae2e19661702",      // J 2 5990 11950
    "c28889414b83a051bc7dc78219e02e198813191027",  // REGISTER K 12000 10000 5000
    "c28207414b83447cd8c62bd319042919701701",      // K 1 6000 10500
    "c28207414b83447cd8c62bd319a02819661719f401",  // K 500 5990 10400
    "c28207414b83447cd8c62bd319ae2e19ac1702",      // K 2 6060 11950
    "c28889414b83a051bc7dc78219c832198813191027",  // REGISTER K 13000 10000 5000
  ]

  with_server(() => {
    since = checkpoint()
    upgrade_from(records)
    expect command("STATUS")
      == "OK 2\n"
        + "J recovered readings=2 level=11950 sequence=2 time=5990 static=12000 shutoff=10000"
        + " shutoff_at=5000 residual=50 percent=97.5 recovered_at=5990\n"
        + "K recovering readings=3 level=10400 sequence=500 time=5990 static=13000 shutoff=10000"
        + " shutoff_at=5000 residual=2600 percent=13.3\n"
    expect_waiting("K check_logger")

    send_readings(["J 3 6100 11960", "K 501 5980 12900"])
    restart(each(Stop.all))
    expect command("STATUS J").ends_with(" recovered_at=5990\n")
    expect command("STATUS K").contains(" readings=4 level=10400 ")
    expect announcements(since) == ""
  })
}

test "an upgrade keeps a reading older if it was too far ahead, or from an earlier lap" {
  records: List<Text> = [
    "c28207414c83447cd8c62bd319102718641864",      // L 100 100 10000
    "c28207414c83447cd8c62bd3191027193075193075",  // L 30000 30000 10000
    "c28207414c83447cd8c62bd31910271960ea1960ea",  // L 60000 60000 10000
    "c28207414c83447cd8c62bd319102719e8fd19e8fd",  // L 65000 65000 10000
    "c28889414c83a051bc7dc78219e02ee0191027",      // REGISTER L 12000 10000
    "c28207414c83447cd8c62bd319e02e0000",          // L 0 0 12000
    "c28207414d83447cd8c62bd319102719282301",      // M 1 9000 10000
    "c28207414d83447cd8c62bd3197427192723190204",  // M 1026 8999 10100
    "c28207414d83447cd8c62bd319d82705190104",      // M 1025 5 10200
  ]

  with_server(() => {
    upgrade_from(records)
    expect command("STATUS L").contains(" recovering readings=5 level=10000 sequence=65000 ")
    expect command("STATUS M").contains(" readings=3 level=10200 sequence=1025 ")
  })
}

// Each well's last reading is just ahead of its latest by number. P's is timed a second over an
// hour before the latest, and Q's just an hour. R's first reading is midway in time between the
// two, and S's is a second nearer to the latest.
test "an upgrade keeps an earlier build's order at the very edges of its rule" {
  records: List<Text> = [
    "c28207415083447cd8c62bd319102719e8031864",    // P 100 1000 10000
    "c28207415083447cd8c62bd319102719a00f193075",  // P 30000 4000 10000
    "c28207415083447cd8c62bd319102719cc101960ea",  // P 60000 4300 10000
    "c28207415083447cd8c62bd319102719f91119e8fd",  // P 65000 4601 10000
    "c28207415083447cd8c62bd319e02e19e80300",      // P 0 1000 12000
    "c28207415183447cd8c62bd319102719e8031864",    // Q 100 1000 10000
    "c28207415183447cd8c62bd319102719a00f193075",  // Q 30000 4000 10000
    "c28207415183447cd8c62bd319102719cc101960ea",  // Q 60000 4300 10000
    "c28207415183447cd8c62bd319102719f81119e8fd",  // Q 65000 4600 10000
    "c28207415183447cd8c62bd319e02e19e80300",      // Q 0 1000 12000
    "c28207415283447cd8c62bd319102719b80b1864",    // R 100 3000 10000
    "c28207415283447cd8c62bd319102719a00f193075",  // R 30000 4000 10000
    "c28207415283447cd8c62bd319102719cc101960ea",  // R 60000 4300 10000
    "c28207415283447cd8c62bd319102719881319e8fd",  // R 65000 5000 10000
    "c28207415283447cd8c62bd319e02e19e80300",      // R 0 1000 12000
    "c28207415383447cd8c62bd319102719b90b1864",    // S 100 3001 10000
    "c28207415383447cd8c62bd319102719a00f193075",  // S 30000 4000 10000
    "c28207415383447cd8c62bd319102719cc101960ea",  // S 60000 4300 10000
    "c28207415383447cd8c62bd319102719881319e8fd",  // S 65000 5000 10000
    "c28207415383447cd8c62bd319e02e19e80300",      // S 0 1000 12000
  ]

  with_server(() => {
    upgrade_from(records)
    expect command("STATUS") == """
      OK 4
      P unregistered readings=5 level=10000 sequence=65000 time=4601
      Q unregistered readings=5 level=12000 sequence=0 time=1000
      R unregistered readings=5 level=10000 sequence=65000 time=5000
      S unregistered readings=5 level=12000 sequence=0 time=1000

      """
  })
}
