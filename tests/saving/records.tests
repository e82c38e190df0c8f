// The records that the tests of saving share. T is the kind of field: a double-double, a
// SavedNumber, or a float to compare them with.
//
// A new test of saving goes in this folder, in the file for its format. If it holds several formats
// to one rule, it goes in every_format.tests when it saves and loads, and in every_reader.tests
// when it only reads. Totals have totals.tests, and a server is tried by test/server.sh.
import cli { Cli }
import csv { Csv }
import doubledouble { SavedNumber, zero }
import json { Json }
import sql { Row }

pub data One<T: Owned> { x: T }

pub One<T: Json> is Json
pub One<T: Csv> is Csv
pub One<T: Row> is Row
pub One<T: Cli> is Cli { x as "--x" }

pub data Star<T: Owned> { name: Text, mass: T }

pub Star<T: Json> is Json
pub Star<T: Csv> is Csv

pub data DefaultStar { name: Text, mass: SavedNumber = SavedNumber { number: zero } }

pub DefaultStar is Json { omits_defaults = true }
pub DefaultStar is Csv

// The condition that README.md gives for a SavedNumber that comes from outside.
pub type Finite = SavedNumber where it.number.is_finite()
