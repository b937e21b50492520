// Everything that the secretary has recorded. Nothing that can be worked out from it is saved.
import json { Json }

pub const max_altitude = 7000  // In meters. No peak in the Andes is higher.

pub type Altitude = Int where 0 <= it <= max_altitude

pub data Home { valley: Text, altitude: Altitude }

pub type Book { pub readonly families: Map<Text, Home> }

pub Book is Json { is_saved = true }

pub fn Book.new() -> Book { Book { families: Map() } }

pub fn Book.set_home(edit self, family: Str, take home: Home) { @families[family] = home }
