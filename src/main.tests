// The tests in scenes/ run the real main on a simulated machine, with a file for each subject.
// These are the helpers that they share.
import file_details
import server/scenarios { main_host }

pub fn with_files(files: [(Str, Str)], scene: fn()) {
  scenarios.run(main, autostart: false, () => {
    for (path, text) in files { scenarios.write_file(path, text) }
    scene()
  })
}

// Writes as many scans of each patient as are given, with contents of their own. A patient's scans
// are numbered from 1 across all the splits, so ("train/p", 2) and then ("test/p", 1) make
// train/p_1, train/p_2 and test/p_3.
pub fn write_scans(patients: [(Str, Int)], digits: Size = 1) {
  var written = Map<Text, Int>()
  for (stem, count) in patients {
    (_, some(patient)) = stem.cut_last('/') else panic("a patient is in a split")
    edit number = written.get_or_insert(patient, 0)
    for _ in 0..count {
      number += 1
      scenarios.write_file("{stem}_{number.zero_pad(digits)}", "{patient} {number}")
    }
  }
}

// Unlike a path in the disk's `denied`, this file can still be listed.
pub fn forbid_reading(path: Path) {
  main_host().edit_disk(disk => with Fs, Disk, FileInfo, FileControl = edit disk {
    file_details.chmod(path, 0) catch e { panic("{e}") }
  })
}
