// What a device is told when its file can't be opened. A server that's only out of descriptors says
// nothing, since a refusal would make the device give up, and silence has it ask again.
import system { FsError }
import ./packets { Refusal }

// A boot loader takes "not found" as a reason to try its next choice, so a failing disk must not be
// reported that way.
pub table for_file(reason: FsError) -> Refusal? {
  :too_many                    => none
  :missing or :not_folder or :is_folder or :not_file => :not_found
  :invalid or :link or :denied => :forbidden
  else                         => :read_failed
}

pub table for_release(reason: FsError) -> Refusal? {
  :too_many => none
  else      => :no_release
}
