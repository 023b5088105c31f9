// Sorts the ways in which a look at a file can fail. Each `ignore_` function is for a catch block:
// it returns if the caller can do without the file, and otherwise passes the failure on.
import io
import system { FsError }

type Cause =
  | no_file   // nothing has the name, or something that isn't a regular file does
  | bad_path  // it leads through a link or a file, or no file can have that name
  | shut_off  // this user is denied access
  | fault     // anything else, such as a failing disk

table cause_of(reason: FsError) -> Cause {
  :missing or :is_folder or :not_file => :no_file
  :link or :not_folder or :invalid    => :bad_path
  :denied                             => :shut_off
  else                                => :fault
}

// A fault says nothing about the file, and may be gone by the next run. Every other failure comes
// back however often the file is tried.
pub fn is_fault(failure: io.Error) -> Bool { cause_of(failure.reason) is :fault }

// The path can be reached, but has no regular file.
pub fn ignore_no_file(failure: io.Error) {
  if cause_of(failure.reason) is not :no_file { fail failure }
}

// No regular file is there, short of following a link. One that's shut off may be.
pub fn ignore_lost(failure: io.Error) {
  if cause_of(failure.reason) is not :no_file | :bad_path { fail failure }
}

pub fn ignore_lost_or_shut_off(failure: io.Error) {
  if is_fault(failure) { fail failure }
}

// The program can't get at whatever is there.
pub fn ignore_unreachable(failure: io.Error) {
  if cause_of(failure.reason) is not :bad_path | :shut_off { fail failure }
}
