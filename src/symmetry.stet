// What it means for folded eyes to match exactly, and the check that every folding has to pass.
//
// This shares nothing with the search for mismatches in fold.stet, so that it can catch a slip
// there.
import ./fold { Folding }
import ./frame { Buffer, Frame, are_twins, eye_of, is_twin }

pub spec fn partner_of(partners: [Int], id: Int) -> Int { partners.get(id) else id }

pub spec fn are_paired(partners: [Int]) -> Bool {
  every id, partner in partners { partners.get(partner) == id }
}

// Whether everything is either by itself, or paired with its twin for the other eye.
pub spec fn pairs_twins(names: [Text], partners: [Int]) -> Bool {
  partners.size == names.size
    and are_paired(partners)
    and every id, partner in partners { partner == id or are_twins(names[id], names[partner]) }
}

// Whether the partner of each pass that reads `buffer` reads `other`, and likewise for writing.
pub spec fn is_mirrored(buffer: Buffer, other: Buffer, partners: [Int]) -> Bool {
  buffer.is_input == other.is_input
    and buffer.is_output == other.is_output
    and buffer.bytes == other.bytes
    and (every pass in buffer.readers { other.readers.has(partner_of(partners, pass)) })
    and every pass in buffer.writers { other.writers.has(partner_of(partners, pass)) }
}

// Whether each writer's partner takes the same turn in `other`. If a buffer isn't folded, `other`
// is itself, so none of its writers is folded either.
pub spec fn keeps_turns(buffer: Buffer, other: Buffer, partners: [Int]) -> Bool {
  every turn, writer in buffer.writers { other.writers.get(turn) == partner_of(partners, writer) }
}

// Whether an eye's pass and an eye's buffer that it uses are both left apart, or else are both
// folded and belong to the same eye. So a chain is folded whole or not at all.
pub spec fn stays_in_chain(frame: Frame, folding: Folding, pass: Int, id: Int) -> Bool {
  (some(name), some(buffer)) = (frame.passes.get(pass), frame.buffers.get(id)) else return true
  (some(pass_eye), some(buffer_eye)) = (eye_of(name), eye_of(buffer.name)) else return true
  is_folded = partner_of(folding.pass_partners, pass) != pass
  is_folded == (partner_of(folding.buffer_partners, id) != id)
    and (pass_eye == buffer_eye or not is_folded)
}

pub spec fn matches_partner(frame: Frame, folding: Folding, id: Int) -> Bool {
  other_id = partner_of(folding.buffer_partners, id)
  (some(buffer), some(other)) =
    (frame.buffers.get(id), frame.buffers.get(other_id)) else return false
  is_mirrored(buffer, other, folding.pass_partners)
    and keeps_turns(buffer, other, folding.pass_partners)
    and every pass in buffer.writers + buffer.readers { stays_in_chain(frame, folding, pass, id) }
}

// Only twins are folded, as whole chains, and swapping them all leaves the frame as it was.
pub spec fn matches_exactly(frame: Frame, folding: Folding) -> Bool {
  pairs_twins(frame.passes, folding.pass_partners)
    and pairs_twins(frame.buffers.map(buffer => buffer.name), folding.buffer_partners)
    and every id in 0..frame.buffers.size { matches_partner(frame, folding, id) }
}

pub fn is_symmetric(frame: Frame, folding: Folding) -> Bool {
  claim if result { matches_exactly(frame, folding) }

  if not has_only_twins(frame.passes, folding.pass_partners) { return false }
  if not has_only_twins(frame.buffers.map(buffer => buffer.name), folding.buffer_partners) {
    return false
  }

  for id in 0..frame.buffers.size {
    if not is_like_partner(frame, folding, id) { return false }
  }

  true
}

fn has_only_twins(names: [Text], partners: [Int]) -> Bool {
  claim if result { pairs_twins(names, partners) }

  if partners.size != names.size { return false }
  for id, partner in partners {
    if partners.get(partner) != id { return false }
    if partner != id and not is_twin(names[id], names[partner]) { return false }
  }

  true
}

fn is_like_partner(frame: Frame, folding: Folding, id: Int) -> Bool {
  claim if result { matches_partner(frame, folding, id) }

  (partners, other_id) = (folding.pass_partners, folding.buffer_partners[id])
  (buffer, other) = (frame.buffers[id], frame.buffers[other_id])
  buffer.is_input == other.is_input
    and buffer.is_output == other.is_output
    and buffer.bytes == other.bytes
    and has_same_readers(buffer, other, partners)
    and has_same_writers(buffer, other, partners)
    and buffer.users().all(pass => is_in_own_chain(frame, folding, pass, id))
}

fn has_same_readers(buffer: Buffer, other: Buffer, partners: [Int]) -> Bool {
  claim if result {
    every pass in buffer.readers { other.readers.has(partner_of(partners, pass)) }
  }

  buffer.readers.map(pass => partners[pass]).sorted() == other.readers
}

fn has_same_writers(buffer: Buffer, other: Buffer, partners: [Int]) -> Bool {
  claim if result { keeps_turns(buffer, other, partners) }

  buffer.writers.map(pass => partners[pass]) == other.writers
}

fn is_in_own_chain(frame: Frame, folding: Folding, pass: Int, id: Int) -> Bool {
  claim result == stays_in_chain(frame, folding, pass, id)

  (pass_eye, buffer_eye) = (eye_of(frame.passes[pass]), eye_of(frame.buffers[id].name))
  if pass_eye is none or buffer_eye is none { return true }
  if folding.buffer_partners[id] == id { return folding.pass_partners[pass] == pass }
  folding.pass_partners[pass] != pass and pass_eye == buffer_eye
}
