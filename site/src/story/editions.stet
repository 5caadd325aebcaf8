// A eulogy keeps the words that it was given in, so each rewording is a new edition.
import json { Json }

// The first edition's tributes took no account of big days.
pub type Edition = first | second
pub Edition is Json

pub const newest_edition = Edition.second
