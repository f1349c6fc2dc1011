// Two-phase commit for a program that keeps its own disks, sockets and clock.
import ./src/coordinator
import ./src/participant

pub type Coordinator = coordinator.Coordinator
pub type Participant = participant.Participant
