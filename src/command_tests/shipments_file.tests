// Shipments are counted or stop the plan, whatever the folder holds in place of their file.
import file_details
import io
import server/scenarios { CommandResult, main_host, write_file }
import ../main { with_example }
import ../samples
import ./harness {
  printed_table, refused, row, run_plan, ten_a_day, write_folder, write_shipments, zinc,
}

const three_cartons = samples.shipments_header + "Hillside,{zinc},A,2027-01-04,3 cartons\n"

test "a file of shipments that's empty or can't be read isn't taken for none" with scenarios {
  with_example(() => {
    write_file("in/shipments.csv", "")
    expect run_plan() == refused([
      "shipments.csv:1: the header lacks clinic, medicine, strength, batch, arrives, quantity",
    ])
    not_text: List<u8> = [0xff]
    write_file("in/shipments.csv", not_text)
    ran = run_plan()
    expect ran.exit_code == 2 and ran.stdout == "" and ran.stderr.contains("in/shipments.csv")
  })
}

fn write_broken_link(name: Str) {
  main_host().run_function(() => file_details.make_symlink("gone.csv", "in/{name}"))
}

fn overlooked(names: Str) -> CommandResult {
  CommandResult {
    exit_code: 2,
    stderr: "stock-months: the folder has {names}, but shipments can only be read from "
      + "shipments.csv, in lower case and not a broken link\n",
  }
}

test "shipments in another letter case, or behind a broken link, stop the plan" with scenarios {
  with_example(() => {
    write_folder([ten_a_day])
    if each(true, false) {
      write_file("in/Shipments.csv", three_cartons)
      expect run_plan() == overlooked("Shipments.csv")
    } else {
      write_broken_link("shipments.csv")
      expect run_plan() == overlooked("shipments.csv")
    }
  })
}

type EntryKind = file | folder | broken_link
type Letter = Int where 0 <= it < 13

// An entry that's named shipments.csv or shipments.csv.bak, with some letters in capitals.
data Entry { capitals: List<Letter>, is_backup: Bool, kind: EntryKind }
type Entries = List<Entry> where it.size <= 3

fn Entry.name(self) -> Text {
  var name = copy "shipments.csv".bytes
  for at in @capitals { name[at] = "SHIPMENTS.CSV"[at] }
  "{name.utf8_lossy()}{if @is_backup { ".bak" } else { "" }}"
}

test "whatever is named like the shipments, they're counted or there's no plan" (entries: Entries)
    with scenarios {
  set_time_limit(120s)
  with_example(() => {
    write_folder([ten_a_day])
    without = run_plan()
    kinds = Map.of(entries, entry => (entry.name(), entry.kind))
    for name, kind in kinds {
      match kind {
        :file => write_file("in/{name}", three_cartons)
        :folder => write_file("in/{name}/inside", three_cartons)
        :broken_link => write_broken_link(name)
      }
    }

    ran = run_plan()
    names = kinds.keys().filter(name => not name.ends_with(".bak")).sorted()
    match kinds.get("shipments.csv") {
      some(:file) => expect ran == printed_table(
        "Hillside",
        [
          row(
            "Zinc sulfate 20 mg  2026-12-31      200   300      10.00     1.4      0      3        100"
          ),
        ],
        has_sent: true,
      )
      some(:folder) =>
        expect ran.exit_code == 2 and ran.stdout == "" and ran.stderr.contains("in/shipments.csv")
      else => expect ran == if names.is_empty() { without } else { overlooked(names.join(" and ")) }
    }
  })
}

test "a folder that can't be listed isn't taken to have no shipments" with scenarios {
  with_example(() => {
    write_folder([ten_a_day])
    main_host()
      .run_function(() => file_details.set_metadata(io.Folder.open_to_edit("in"), mode: 0o300))
    ran = run_plan()
    expect ran.exit_code == 2 and ran.stdout == "" and ran.stderr.contains(`"in": `)
    write_shipments([])
    expect run_plan().exit_code == 0
  })
}
