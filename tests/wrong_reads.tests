// One read comes back wrong from a sound chip, and the bus doesn't notice.
import codec
import flash { Bus, FakeChip, Fault, Flash, Geometry, Refusal }
import ./settings_chip { fault_of, make_the_cut, new_driver, settings, spare, store_settings }

with flash

type Garble = all_ones | flipped_bit(u16)

// Garbles the read that comes after `reads_left` good ones, which is negative from then on.
type OneWrongRead { reads_left: Int, garble: Garble }

OneWrongRead is Bus {
  fn read(edit self, address: Size, size: Size) -> Bus.read {
    reply = Bus.read(address, size)
    @reads_left -= 1
    if @reads_left == -1 and reply is :ok(bytes) { :ok(garbled(bytes, @garble)) } else { reply }
  }

  forward write_enable, program, erase, status, pause
}

fn garbled(bytes: [u8], garble: Garble) -> List<u8> {
  var answer = copy bytes
  match garble {
    :all_ones => answer.fill(0xff)
    :flipped_bit(bit) => answer[bit / 8 % bytes.size] ^= 1 << (bit % 8)
  }

  answer
}

test "an update keeps my other settings, whichever of its reads is wrong" {
  (address, bytes): (Size, List<u8>) = each((7, ['4']), (1000, List.filled(10, u8(0xff))))
  garble: Garble = each(:all_ones, :flipped_bit(0), :flipped_bit(57))
  var chip = new_driver(), wanted = settings("3")
  wanted[address..address + bytes.size].copy_from(bytes)
  store_settings()
  chip.update(address, bytes)

  for reads_left in 0..Bus.read.calls.size {
    store_settings()
    fault = with Bus = OneWrongRead { reads_left, garble } {
      fault_of(() => chip.update(address, bytes))
    }

    if fault is not none { chip.update(address, bytes) }
    expect Bus.memory[..spare] == wanted and chip.read(0, 1010) == wanted[..1010]
  }
}

test "a missed read of the record doesn't let a write into the unfinished sector" {
  make_the_cut()
  var chip = new_driver()
  write_enables = Bus.write_enable.calls.size
  with Bus = OneWrongRead { reads_left: 0, garble: :all_ones } {
    expect chip.write(2000, "x") fails Fault.misread(spare)
  }

  expect Bus.write_enable.calls.size == write_enables
}

test "a missed read of the record doesn't let a read see the unfinished sector's own bytes" {
  make_the_cut()
  var chip = new_driver()
  with Bus = OneWrongRead { reads_left: 0, garble: :all_ones } {
    expect chip.read(1000, 10) fails Fault.misread(spare)
  }

  expect chip.read(1000, 10) == "serial=A17".bytes
}

test "a missed read of the record doesn't let an update overwrite the copy" {
  make_the_cut()
  var chip = new_driver()
  with Bus = OneWrongRead { reads_left: 0, garble: :all_ones } {
    expect chip.update(4096, "LOG") fails Fault.misread(spare)
  }

  chip.update(4096, "LOG")
  expect chip.read(1000, 10) == "serial=A17".bytes and chip.read(4096, 3) == "LOG".bytes
}

// The drawn chips have two sectors, and then the spare.
const small_spare = 128

type PageBits = Int where 4 <= it <= 6
type Address = Int where 0 <= it < small_spare
type Turn = Int where 1 <= it <= 16

data Fill { address: Address, size: Address, byte: u8 }

fn Fill.bytes(self) -> List<u8> { List.filled(min(@size + 1, small_spare - @address), @byte) }

type Call = update(Fill) | recover | read(Address) | write(Fill) | erase(Address)

// Returns what the caller is told.
fn Call.make(self, edit chip: Flash) -> Text {
  {
    match self {
      :update(fill) => chip.update(fill.address, fill.bytes())
      :recover => return "{chip.recover() else -1}"
      :read(address) => return codec.hex(chip.read(address, small_spare - address))
      :write(fill) => chip.write(fill.address, fill.bytes())
      :erase(address) => chip.erase(address - address % 64, 64)
    }
  } catch Refusal(refusal) {
    return "{refusal}"
  }

  "done"
}

// Lists the programs and erases that reach the chip.
type Changes { sent: List<Text> = [] }

Changes is Bus {
  fn program(edit self, address: Size, bytes: [u8]) -> Bus.program {
    @sent.push("program {codec.hex(bytes)} at {address}")
    Bus.program(address, bytes)
  }

  fn erase(edit self, address: Size) -> Bus.erase {
    @sent.push("erase {address}")
    Bus.erase(address)
  }

  forward write_enable, status, read, pause
}

test "a call with one wrong read does as it would with none, or stops and can be repeated" (
  page_bits: PageBits,
  old_byte: u8,
  earlier: Fill,
  cut: Turn,
  call: Call,
  garble: Garble,
) {
  geometry = Geometry { page_size: 1 << page_bits, sector_size: 64, size: 256 }
  var chip = Flash.new(geometry, spare: small_spare)
  with Bus = FakeChip.new(geometry) {
    Bus.program_time = 0s
    Bus.erase_time = 0s
    Bus.memory.fill(old_byte)
    Bus.cut_power_during(cut, :scatter(1))
    _ = fault_of(() => chip.update(earlier.address, earlier.bytes()))
    Bus.restore_power()

    before = copy Bus.memory
    earlier_reads = Bus.read.calls.size
    var sound = Changes {}
    answer = with Bus = edit sound { call.make(edit chip) }
    wanted = copy Bus.memory[..small_spare]

    // The other calls look in the spare first, and their own range isn't covered.
    covered_reads = Bus.read.calls[earlier_reads..].count(
      read => call is :update(_) | :recover or read.args.address >= small_spare
    )

    for reads_left in 0..covered_reads {
      Bus.memory = before
      var changes = Changes {}
      fault = with Bus = edit changes, Bus = OneWrongRead { reads_left, garble } {
        fault_of(() => {
          told = call.make(edit chip)
          expect told == answer
        })
      }

      expect changes.sent == sound.sent.first_items(changes.sent.size)
      if fault is not none { _ = call.make(edit chip) } else { expect changes.sent == sound.sent }
      expect Bus.memory[..small_spare] == wanted
    }
  }
}
