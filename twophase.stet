// Two-phase commit for a program that keeps its own disks, sockets and clock. The program reports
// what has happened, and each call returns what to log, send or do next.
pub module

// A panic would end the C program, so every index and sum has to be proved.
must only panic explicitly

import ./src/coordinator
import ./src/participant
import ./src/protocol

pub type Coordinator = coordinator.Coordinator
pub type StartedCoordinator = coordinator.StartedCoordinator
pub type Stage = coordinator.Stage
pub type Cause = coordinator.Cause

pub type Participant = participant.Participant
pub type StartedParticipant = participant.StartedParticipant
pub type Phase = participant.Phase
pub type Vote = participant.Vote

pub type Action = protocol.Action
pub type Message = protocol.Message
pub type MessageKind = protocol.MessageKind
pub type Outcome = protocol.Outcome
pub type Problem = protocol.Problem
pub type Record = protocol.Record
pub type RecordKind = protocol.RecordKind
pub type Refusal = protocol.Refusal

// Each node has this as a read-only field, which the group's proof reads. C never sees it.
pub type Horizon = protocol.Horizon

// Each open run has these, which the group's proof reads too.
pub type Blame = protocol.Blame
pub type Patience = protocol.Patience
