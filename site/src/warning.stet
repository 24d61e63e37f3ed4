// The warning that a save has failed.
