// The options of a program that interrupts its own call to a programmer.
import cli
import settings

pub type Interruption = deadline | cancel

pub data Options { programmer: settings.Peer, by: Interruption }

Options is cli.Cli { by as "--by" }
