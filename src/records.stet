// The rows that the server saves. A form shows the message that follows each `where`.
import unicode
import server/store

pub type Name = Text
  where not it.is_blank() and it.char_count() <= 60, "Enter a name of up to 60 characters."

pub type Description = Text where it.char_count() <= 300, "Keep this to 300 characters."

pub data Database { name: Name, description: Description }

pub data DatabaseIndexes { name: store.Index<Text> }

pub DatabaseIndexes is store.Indexes<Text, Database> {
  fn add_keys(edit self, _id: Text, database: Database) {
    @name.add_unique(unicode.name_key(database.name))
  }
}
