// Two-phase commit for a program that keeps its own disks, sockets and clock.
import ./src/coordinator

pub type Coordinator = coordinator.Coordinator
