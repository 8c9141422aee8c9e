// The tales that the page comes with.
import json { Json }
import ./script { read_tale }
import ./tale { Tale }

pub type Book = tern_point | circus
Book is Json

const tern_point_script: Str = embed "tales/tern_point.txt"
const circus_script: Str = embed "tales/circus.txt"

// These are in the order of Book's cases.
const tales = [read_tale(tern_point_script), read_tale(circus_script)]

pub fn Book.tale(self) -> read Tale { tales[Int(self)] }
