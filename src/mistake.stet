// Something that the clerk has to mend in a file.
pub data Mistake { message: Text }

// Says where the mistake is, as in `contest chair: ...`. The widest place is added last.
pub fn Mistake.at(self, place: Str) -> Mistake { Mistake { message: "{place}: {@message}" } }
