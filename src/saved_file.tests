// The saved file's layout, for tests to write and read. It mustn't use the program's own type for
// that, or one slip would change both.
import json { Json }
import ./progress { Scripts }

pub data SavedFile is Json { stages: Map<Text, Scripts> = Map(), off_list: Map<Text, Bool> = Map() }
