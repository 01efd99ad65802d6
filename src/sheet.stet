// What the broker keeps in memory about its sheet. The entries themselves are only on the disk.
import ./entry { Entry }
import ./number_set { NumberSet }

// The point in the sheet's file where the entry with this number ends.
pub data Mark { number: Size = 0, offset: Size = 0 }

pub fn Mark.after(self, entry: Entry) -> Mark {
  Mark { number: @number + 1, offset: @offset + entry.record().size }
}

// It's quick to copy, and a copy goes on describing the sheet as it was.
pub type Sheet {
  pub readonly end: Mark = Mark {},
  pub readonly standing_count: Int = 0,
  not_standing: Frozen<NumberSet> = Frozen.of(NumberSet()),  // withdrawals, and their rulings
}
  claim every number: Int {
    if @not_standing.has(number) { number <= @end.number }
  }

pub fn Sheet.new() -> Sheet { Sheet {} }

// Whether this is the number of a ruling that hasn't been withdrawn.
pub fn Sheet.is_standing(self, number: Int) -> Bool {
  1 <= number <= @end.number and not @not_standing.has(number)
}

pub fn Sheet.can_add(self, entry: Entry) -> Bool {
  if entry.withdraws is some(ruling) and not @is_standing(ruling) { return false }
  entry.number == @end.number + 1
}

pub fn Sheet.add(edit self, entry: Entry) {
  require @can_add(entry)
  claim entry.number == @end.number == old @end.number + 1

  // A ruling stands from when it's made until it's withdrawn, and never again.
  claim every number: Int {
    @is_standing(number)
      == if number == entry.number {
        entry.withdraws is none
      } else {
        (old self).is_standing(number) and entry.withdraws != some(number)
      }
  }

  @end = @end.after(entry)
  if entry.withdraws is some(ruling) {
    @not_standing.edit_value(numbers => {
      numbers.add(ruling)
      numbers.add(entry.number)
    })

    @standing_count -= 1
  } else {
    @standing_count += 1
  }
}
