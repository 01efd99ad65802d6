import ./listing { Listing }

// The reply to a command, and any part of the sheet that follows it.
pub data Reply { text: Text, listing: Listing? = none }
