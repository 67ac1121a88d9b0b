// The list of members, which all mirrors know at once. It says nothing of what any of them has
// heard.
import ./mirrors
import ./stamps { DiskId, MirrorId }

// Counts the disks that have come, gone or been restored. Each message says which edition it was
// sent under, and a new disk is numbered by the edition that brings it in.
pub type Edition = Size

pub type Membership = staying | leaving | gone

data Seat { disk: DiskId, membership: Membership = :staying }

pub type Roster {
  pub readonly edition: Edition,
  pub readonly members: List<MirrorId>,  // In the order that they were named.
  seats: List<Seat>,                     // One for each mirror that was ever named.
}
  claim @seats.count(seat => seat.membership is :staying) >= 2
  // No disk has the number of an earlier one, and what an earlier one sent is never heeded again.
  claim every seat in @seats { seat.disk <= @edition }
  claim every method {
    @edition >= old @edition and @seats.size >= old @seats.size and every id, seat in @seats {
      seat.disk > old @edition or (id < old @seats.size and seat.disk == (old @seats)[id].disk)
    }
  }

pub fn Roster.new(size: Size) -> Roster {
  require size >= 2

  Roster {
    edition: size,
    members: List.filled_by(size, id => id),
    seats: List.filled_by(size, id => Seat { disk: id }),
  }
}

pub fn Roster.disk_of(self, id: MirrorId) -> DiskId { @seats[id].disk }

pub fn Roster.membership(self, id: MirrorId) -> Membership { @seats[id].membership }

pub fn Roster.is_staying(self, id: MirrorId) -> Bool { @membership(id) is :staying }

pub fn Roster.join(edit self) -> MirrorId {
  id = @seats.size
  @edition += 1
  @seats.push(Seat { disk: @edition })
  @members.push(id)
  id
}

pub fn Roster.replace_disk(edit self, id: MirrorId) {
  claim every sent_under in 0..=old @edition { not @heeds(id, sent_under) }

  @edition += 1
  @seats[id].disk = @edition
}

// Lets a restored mirror tell which messages were sent before its restore.
pub fn Roster.note_restore(edit self) { @edition += 1 }

// Returns false, and changes nothing, if fewer than two mirrors would stay.
pub fn Roster.retire(edit self, id: MirrorId) -> Bool {
  require @is_staying(id)

  if @seats.count(seat => seat.membership is :staying) <= 2 { return false }
  @seats[id].membership = :leaving
  true
}

pub fn Roster.remove(edit self, id: MirrorId) {
  require @membership(id) is :leaving

  @edition += 1
  @seats[id].membership = :gone
  @members.retain(member => member != id)
}

// Says whether a message was sent before a mirror got the disk that it has now. An edition can be
// compared with a disk's number, since a new disk is numbered by the edition that brings it in.
pub fn Roster.predates_disk(self, id: MirrorId, sent_under: Edition) -> Bool {
  sent_under < @disk_of(id)
}

// Says whether a message still counts. One from a disk that's been wiped or is gone doesn't, or it
// could bring back a write that was listed as lost.
pub fn Roster.heeds(self, sender: MirrorId, sent_under: Edition) -> Bool {
  not @predates_disk(sender, sent_under) and @membership(sender) is not :gone
}

// The member that this one begins a repair with in a round.
pub fn Roster.partner(self, id: MirrorId, round: Size) -> MirrorId {
  position = @members.partition_point(member => member < id)
  @members[mirrors.partner(position, @members.size, round)]
}
