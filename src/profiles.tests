// Builds the contents of customer.json for tests. A field that's none is left out.
import json { Json }
import ./helpers { minute }

pub data Profile is Json {
  id: Text = "ann",
  time_zone: Text = "UTC",
  devices: List<ListedDevice>,
  count_once_from: Text? = none,
}

pub data ListedDevice { name: Text, clock_offsets: List<Offset>? = none }

pub data Offset { since: Moment?, seconds_ahead: Int }

// `since` is in minutes into 2027-01-05.
pub fn offset(since: Int?, seconds_ahead: Int) -> Offset {
  Offset { since: since.map(number => minute(number)), seconds_ahead }
}

pub fn Profile.encode(self) -> Text { json.encode(self) }
