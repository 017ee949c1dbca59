// The package's types as the scripts beside this file use them.
import changeset { Changeset, Client, Sequence, Server }

pub type Numbers = Sequence<Int, Int, Text>
pub type Edit = Changeset<Int, Int, Text>
pub type Host = Server<Int, Int, Text>
pub type Editor = Client<Int, Int, Text>
