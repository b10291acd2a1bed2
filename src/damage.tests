// Whatever happens to a byte of the example files, they're refused or get a sound answer.
import ./catalog_file
import ./command/catalogs { printer, printer_current }
import ./planner
import ./report
import ./script_file

// Changes one byte of a file, or cuts the file off there.
fn damaged(file: [u8], position: u16, new_byte: u8?) -> Text {
  var bytes = copy file
  index = Int(position) % bytes.size
  if new_byte is some(byte) { bytes[index] = byte } else { bytes.truncate(index) }
  bytes.utf8_lossy()
}

test "a damaged catalog is solved or refused" (position: u16, new_byte: u8?) {
  catalog = catalog_file.read(damaged(printer, position, new_byte)) catch _ { return }
  shortest = planner.shortest_script(catalog)
  expect script_file.read(script_file.write(shortest, catalog), catalog) == shortest
}

// Random damage nearly always gets a script refused, so this tries every position.
test "a damaged script is compared or refused" {
  catalog = catalog_file.read(printer)
  shortest = planner.shortest_script(catalog)
  new_bytes: List<u8?> = [none, '1', '4', '#', ' ', '\n', 0xff]
  var accepted = 0
  for position in 0..printer_current.size {
    for new_byte in new_bytes {
      file = damaged(printer_current, u16(position), new_byte)
      script = script_file.read(file, catalog) catch _ { continue }
      accepted += 1
      comparison = report.comparison(catalog, shortest, script, [])
      expect comparison.contains("Flaws") or not comparison.contains("takes less effort")
    }
  }

  expect accepted > 100
}
