// What the broker keeps in memory about its sheet. The entries themselves are only on the disk.
import ./entry { Entry }

// The point in the sheet's file where the entry with this number ends.
pub data Mark { number: Size = 0, offset: Size = 0 }

pub fn Mark.after(self, entry: Entry) -> Mark {
  Mark { number: @number + 1, offset: @offset + entry.record().size }
}

pub type Sheet { pub readonly end: Mark = Mark {} }

pub fn Sheet.new() -> Sheet { Sheet {} }

pub fn Sheet.can_add(self, entry: Entry) -> Bool { entry.number == @end.number + 1 }

pub fn Sheet.add(edit self, entry: Entry) {
  require @can_add(entry)

  @end = @end.after(entry)
}
