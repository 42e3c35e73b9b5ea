// Which of the dialogs about the whole page is open.
import ./suggestion

pub type Sheet = start_times | help

pub var current: Sheet? = none

pub fn open(sheet: Sheet) {
  // The times shouldn't change between being read and being downloaded.
  if sheet == :start_times { suggestion.stop() }
  @current = sheet
}

pub fn close() { @current = none }
