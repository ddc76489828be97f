// Compares two open files, a piece at a time.
import io

pub const piece_size = 65_536

pub fn have_same_bytes(one: io.File, other: io.File) -> Bool {
  // The answer is right if nothing changes the two files meanwhile.
  claim never uses files except [files.read]
  claim every ones: List<u8> {
    every others: List<u8> {
      if succeeds and io.holds(one.name, ones) and io.holds(other.name, others) {
        result == (ones == others)
      }
    }
  }

  size = one.size()
  if other.size() != size { return false }

  var compared = 0
  while compared < size {
    invariant 0 <= compared <= size
    invariant every ones: List<u8> {
      every others: List<u8> {
        if io.holds(one.name, ones) and io.holds(other.name, others) {
          ones.size == size and others.size == size and ones[..compared] == others[..compared]
        }
      }
    }

    piece = min(piece_size, size - compared)
    if one.read_exact(compared, piece) != other.read_exact(compared, piece) { return false }
    compared += piece
  }

  true
}
