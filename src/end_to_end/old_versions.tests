// Files that earlier versions of the program saved.
import codec
import server/scenarios { CommandResult, run_command, write_file }
import ../main { on_machine }
import ./bench { byte_order_mark, good_ac, good_bc, lines, listed, on_bench }

// The first version of the program saved this. Benches keep such files, so never regenerate it.
const first_version_record = """
  AAAAAAAAACxVsEAccRtnzlnlurJ6v1As0ridNpfn6lIqc9horXs1HIVhGsdK2F0Qofy+A8J5wMAYLx47+0VEd2QG
  grQWdmtCSDEBHtL4RUR3ZAYDAAAAAAAAAJb+likDmYXwUD5Y5V1PY8DtwjPCdMm44YK1NLfN8RwbDoPLISMvx0qj
  A/UmrULFeYIlf8CQAgAexflFRHdkBsGDHhoggwyCJX/AkAEAHi76RUR3ZAbAlxeCJX/AkAIBHrv6RUR3ZAbBgx4d
  ACBKqdEBgxMwrULYXYPERibC+NcaIKEHHAAQpdToowLfMMG0QUEAQUIBQUMAHtL4RUR3ZAaCtBZ2a0JIMQHCecDA
  GC8eO/tFRHdkBg==
  """

test "a record that the first version sealed can still be read" with scenarios {
  record = codec.from_base64(first_version_record) else panic("it's base64")
  on_machine([("journal/finished/H1/1", record)], () => {
    expect listed("") == ["H1 1 3/3 fail"]
    expect run_command("report H1 --all").stdout == """
      H1 run 1: FAIL
      Opened    2027-01-07T09:14:29.586Z
      Sealed    2027-01-07T09:14:29.586Z
      Limits    continuity below 0.5 ohms, isolation above 1,000,000 ohms
      Measured  3 of 3 pairs, 1 failed

      PAIR  EXPECTED        OHMS  TIME                      RESULT
      A B   isolated        open  2027-01-07T09:14:29.586Z  pass
      A C   connected       0.82  2027-01-07T09:14:29.586Z  fail: 0.32 ohms over the limit
      B C   isolated   2,000,000  2027-01-07T09:14:29.586Z  pass

      """
  })
}

// A version that kept only six decimal places left this log, with two readings. Never regenerate
// it.
const six_place_log = """
  CjIxODQyMTM0OTYgMSAKCjMyMzM0NDMwODAgMTUgwRChgxMwrULYXYPERibC+NcaIKEHHAAQpdToowLfMMG0QUEA
  QUIBQUMAHv5lJW57ZAaCtBZ2a0JIMQEKCjIyOTE5MTMwNSA5MCDBYRqD9SatQsV5giV/wJABAB5JaCVue2QGwYMe
  H/////////9/Cgo2NzU1MjI4MzggMTQyIMFhGoP1Jq1CxXmCJX/AkAIAHqZpJW57ZAbBgx4aIaEHCgozOTcxNTQ3
  ODQxID0xOTAK
  """

fn write_old_log(folder: Str, base64: Str, entry_count: Size) {
  var log = codec.from_base64(base64) else panic("it's base64")
  log.grow_to(69_632, 0)  // The rest of the file was zeros.
  write_file("{folder}/log.0", log)
  write_file("{folder}/log.1", "\n{"-".repeat(62)}\n")
  write_file("{folder}/confirmed", List.filled(entry_count, u8(0)))
}

test "a run that a version with six decimal places left open can still be resumed" with scenarios {
  on_bench(() => {
    write_old_log("journal/open/H1.1", six_place_log, 3)
    rows = lines([
      "A B   isolated   9,223,372,036,854.775807  2027-01-07T14:12:31.964Z  pass",
      "A C   connected                  0.500001  2027-01-07T14:12:31.964Z  "
        + "fail: 0.000001 ohms over the limit",
    ])

    expect run_command("report H1 --all").stdout.ends_with(rows)
    expect run_command(each("resume H1", "start H1 map"), input: good_bc) == CommandResult {
      exit_code: 1,
      stdout: lines(["resumed H1 run 1", "next B C", "saved B C pass", "sealed fail"]),
    }

    expect run_command("report H1 --all").stdout.contains(rows)
  })
}

// A version that allowed it left this log, of B1 with a byte-order mark in front and a failed A B.
// Never regenerate it.
const marked_serial_log = """
  CjIxODQyMTM0OTYgMSAKCjk5MDM2NTk4NyAxNSDBEKGDEzCtQthdg8RGJsL41xogoQccABCl1OijAt8wwbRBQQBB
  QgFBQwAezKNIuXxkBoK0FnZrRe+7v0IxAQoKNTExMzM0NDMwIDkyIMFhGoP1Jq1CxXmCJX/AkAEAHhilSLl8ZAbB
  gx6DAAD6tCrXAhrAz2pACgoyNzkxMDcxNzczID0xNDgK
  """

test "a run that was saved under a serial with an invisible character can be read and ended"
    with scenarios {
  on_bench(() => {
    write_old_log("journal/open/%EF%BB%BFB1.1", marked_serial_log, 2)
    serial = "{byte_order_mark}B1"
    expect run_command("resume").stdout == "{serial} run 1 is open: resume it at A C, or void it\n"
    is_resumed = each(true, false)
    if is_resumed {
      expect run_command("resume {serial}", input: good_ac + good_bc).exit_code == 1
    } else {
      expect run_command("void {serial} mistyped") == CommandResult { stdout: "voided\n" }
    }

    row = "{serial} 1 {if is_resumed { "3/3 fail" } else { "1/3 void" }}"
    expect listed("") == [row] and listed("--serial {serial}") == [row]
    expect run_command("report {serial}").stdout.count("  fail: ") == 1
    expect run_command("faults {serial}").stdout.contains("\nleak A C / B: ")
    expect run_command("faults").stdout == "1 leak A C / B: {serial}\n"
  })
}
