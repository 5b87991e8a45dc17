// The residents who may vote, as they're saved.
import server/store
import ./codes { CodeHash }
import ./names { Name, NameKey }

pub const max_residents = 50_000

// What a resident and her ballot are saved under. It's made from her NameKey as it was when she
// enrolled. Earlier versions made those differently, so find a name by its index and never by this.
pub type ResidentKey = Text

pub data Resident { name: Name, code: CodeHash }

pub data ResidentIndexes { code: store.Index<CodeHash>, name: store.Index<NameKey> }

pub ResidentIndexes is store.Indexes<ResidentKey, Resident> {
  fn add_keys(edit self, _key: ResidentKey, resident: Resident) {
    @code.add_unique(resident.code)
    @name.add(names.key_of(resident.name))  // An earlier version may have enrolled a name twice.
  }
}
