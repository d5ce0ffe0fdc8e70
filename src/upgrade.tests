// A data folder that an earlier release left still opens.
import codec
import server/scenarios { kill, send_sigterm, start }
import ./clients { ask, before_first_start, reconnect, send, sign_everyone_in }

with scenarios

// The snapshot from a clean stop of the last release without OVER, in hex. Its third rating is the
// first one sent again, which that release added.
const snapshot_before_over = """
  0a0a0a0a0a0a0a0a0a0a0a0a0a0a0a0a0a0a0a0a0a0a0a0a0a0a0a0a0a0a0a0a0a0a0a0a0a0a0a0a0a0a0a0a0a0a3335
  3534343436363034202332203239360a0a323735393934353038322030205381bdbd624454454d4582a85cdd97a20329
  57766b8d8fc22f150283cd84f2a972d2001950c3c0a36d01847712116034727ee919f4011e00689c25634e061950c343
  616e6ec22f150383cd84f2a972d23927231a20a107c080f902847712116034727ee919f4011e00a8d9a4be50061950c3
  43616e6ea302f4612c9f1e004020464847068153dba20277123472000019e8031a40420f1e004020464847068153dba2
  0277123472000019e8031aa086011e004020464847068153dba20277123472000019e8031a40420f0a0a323138343231
  333439362031200a
  """

// The same from the last release that saved its state whole. It has two sites, and an exclusion.
const snapshot_before_rows = """
  0a0a0a0a0a0a0a0a0a0a0a0a0a0a0a0a0a0a0a0a0a0a0a0a0a0a0a0a0a0a0a0a0a0a0a0a0a0a0a0a0a0a0a0a0a0a3431
  3734393832393734202332203331350a0a323035393039373936332030205381bdbd644454454d4583a85cb985dd97a2
  032957766b8d8fc22f150183cd84f2a972d2001950c3c0a36d01847712116034727ee919f4011e00689c25634e061950
  c3446f6c6761c22f150183cd84f2a972d219d0071950c3c080f902847712116034727ee919f4011e00a8d9a4be500619
  60ea446f6c6761620282baa67ebec006b8446f6c6761a102f4612c9f1e004020464847068153dba20277123472000019
  e8031aa086014354415983a85cb985dd97a1032957766b8d8fc0a54401847712116034727ee919e8031e00a8d9a4be50
  06191027446f6c676160600a0a323138343231333439362031200a
  """

// The same sites, from the first release that saved them in rows.
const snapshot_in_rows = """
  0a0a0a0a0a0a0a0a0a0a0a0a0a0a0a0a0a0a0a0a0a0a0a0a0a0a0a0a0a0a0a0a0a0a0a0a0a0a0a0a0a0a0a0a0a0a3130
  3531313630333539202332203333370a0a3338353139343431373020302052826c4ac595c1d9e282f4612c9f1e004020
  464847068153dba20277123472000019e8031aa086014454454d45826c4ac595c2abeda2032957766b8d8fc22f150183
  cd84f2a972d2001950c3c0a36d01847712116034727ee919f4011e00689c25634e061950c3446f6c6761c22f150183cd
  84f2a972d219d0071950c3c080f902847712116034727ee919f4011e00a8d9a4be50061960ea446f6c6761024454454d
  45826c4ac595c226f20282baa67ebec006b8446f6c67614454454d45826c4ac595c2abeda1032957766b8d8fc0a54401
  847712116034727ee919e8031e00a8d9a4be5006191027446f6c676101435441590a0a32313834323133343936203120
  0a
  """

// Starts the server on a folder that was stopped cleanly with that snapshot, and signs everyone in.
fn with_folder(snapshot: Str, scene: fn()) {
  saved = codec.from_hex(snapshot.replace("\n", "")) else panic("that's hex")
  emptied = "\n{"-".repeat(62)}\n"
  files = [("data/state_machine.0", emptied.bytes), ("data/state_machine.1", saved[..])]
  before_first_start(files, () => {
    start(["DATA_THERE=1"])
    sign_everyone_in()
    scene()
  })
}

test "a folder from before OVER keeps every rating, number and grade, even a resent rating" {
  with_folder(snapshot_before_over, () => {
    expect ask("RATINGS TEME") == """
      OK 3
      1 2026-01-01T00:00:00.000Z 0.000:0.0000 1.000:100.0000
      2 2026-01-01T00:00:00.000Z 0.000:0.0000 1.000:10.0000
      3 2026-01-01T00:00:00.000Z 0.000:0.0000 1.000:100.0000
      """
    expect ask("REGISTER TEME") == """
      OK 2
      1 ann 2026-04-01T10:00:00.000Z 0.500 5.0000 excellent 2 5.0000 0.00%
      2 ann 2026-05-01T10:00:00.000Z 0.500 5.0000 poor 3 50.0000 -90.00%
      """

    // The slip is still in force, until the office goes back to its correction.
    expect ask("RATE TEME 2026-01-01 0:0 1:100") == "OK 3"
    expect ask("RATE TEME 2026-01-01 0:0 1:10") == "ERR replaced"
    expect ask("RATE TEME 2026-01-01 0:0 1:10 OVER 3") == "OK 4"
    expect send("ann", "FILE TEME 2026-06-01T10:00:00Z 0.5 5") == "OK 3 excellent 4 5.0000 0.00%"
  })
}

test "a folder from before OVER has no exclusions, and its entries can be reported and excluded" {
  with_folder(snapshot_before_over, () => {
    expect ask("FIT TEME 1") == "OK 0 0 - - 0"
    expect ask("EXCLUDE TEME 2 slip") == "OK slip olga"
    expect ask("FIT TEME 3") == """
      OK 2 1 -90.00% 90.00% -1
      1 ann 2026-04-01T10:00:00.000Z 0.500 5.0000 poor 3 50.0000 -90.00% - -
      2 ann 2026-05-01T10:00:00.000Z 0.500 5.0000 poor 3 50.0000 -90.00% slip olga
      """
  })
}

test "a folder from before OVER has its sites listed like any others" {
  with_folder(snapshot_before_over, () => {
    expect ask("SITES") == "OK 1\nTEME 2 3"
    expect send("ann", "FILE TAY 2026-06-01T10:00:00Z 0.5 5") == "OK 1 unrated - - -"
    expect ask("SITES") == "OK 2\nTAY 1 0\nTEME 2 3"
  })
}

test "either form of snapshot keeps its exclusions, and lasts once it's been saved again" {
  with_folder(each(snapshot_before_rows, snapshot_in_rows), () => {
    for _ in 0..2 {
      expect send("ann", "FILE TAY 2026-06-01T10:00:00Z 0.5 5") == "OK 2 unrated - - -"
      expect ask("SITES") == "OK 2\nTAY 2 0\nTEME 2 1"
      expect ask("FIT TEME 1") == """
        OK 2 1 0.00% 0.00% 0
        1 olga 2026-04-01T10:00:00.000Z 0.500 5.0000 excellent 1 5.0000 0.00% - -
        2 olga 2026-05-01T10:00:00.000Z 0.500 6.0000 poor 1 5.0000 20.00% weed olga
        """

      if each(true, false) { send_sigterm() } else { kill() }
      start([])
      reconnect()
    }
  })
}
