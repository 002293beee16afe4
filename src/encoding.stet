// What the chooser and the pruner are given, and what they make of it.
import ./dictionary { Dictionary }
import ./layout { Layout }

// A layout that one page or many have, which is planned only once. `first_pointer` says where it
// was first seen, as the place of that page's first pointer among all of the image's.
pub data SharedLayout { layout: Layout, first_pointer: Size }

// There's a program for each shared layout, and the dictionary has the patterns that they use.
pub data Encoding { dictionary: Dictionary, programs: List<List<u8>> }
