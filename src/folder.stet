// Saves a split in its output folder, which appears whole or not at all.
//
//   1. Open a Stage, which keeps other splits out, and clear up after any that was killed.
//   2. Write the new split in the stage's standby folder.
//   3. If there's no output folder yet, move the standby there, and go to step 7.
//   4. Check that the output may be replaced.
//   5. Swap it with the standby.
//   6. Check the old folder again, since a file may have arrived, and swap it back if one has.
//   7. Remove whichever split is left in the stage, and close it. That's done after a failure too.
import ./loading_list { LoadingList }
import ./split_files { Occupied, find_foreign_entry, find_odd_name }
import ./staging { Stage }
import ./unstaged

pub fn save(folder: Path, list: LoadingList, files: [List<u8>]) {
  if staging.is_name_too_long(folder) { return unstaged.save(folder, list, files) }
  stage = Stage.open(folder)
  stage.clear_leftovers()
  {
    stage.write_standby(list, files)
    if not stage.move_in() { replace_output(stage) }
  } catch failure {
    stage.clear_leftovers()
    stage.close()
    fail failure
  }

  stage.clear_leftovers()
  stage.close()
}

fn replace_output(stage: Stage) {
  // The old folder only stays replaced if it was found to be ours once it was out of the way.
  claim if succeeds {
    after Stage.swap returned _ { find_foreign_entry returned none }
  }

  stage.check_owners()

  // Reading the chunks takes a while, so the names get another look. Then few swaps are undone.
  output = stage.open_output()
  if (find_foreign_entry(output) else find_odd_name(output)) is some(name) {
    fail Occupied { name }
  }

  stage.swap()
  {
    if find_foreign_entry(stage.open_standby()) is some(name) { fail Occupied { name } }
  } catch failure {
    stage.swap()
    fail failure
  }
}
