// One read comes back wrong from a sound chip, and the bus doesn't notice.
import flash { Bus, Fault }
import ./drawn_calls { Call, Changes, Scene, small_spare }
import ./flaws { fault_of }
import ./settings_chip {
  cut_the_change, make_the_cut, new_driver, settings, spare, spoil_the_copy, store_settings,
}

with flash

type Garble = all_ones | flipped_bit(u16)

// Garbles the read that comes after `reads_left` good ones, which is negative from then on.
type OneWrongRead { reads_left: Int, garble: Garble }

OneWrongRead is Bus {
  fn read(edit self, address: Size, size: Size) -> Bus.read {
    reply = Bus.read(address, size)
    @reads_left -= 1
    if @reads_left == -1 and reply is :ok(bytes) { :ok(garbled(bytes, @garble)) } else { reply }
  }

  forward write_enable, program, erase, status, pause
}

fn garbled(bytes: [u8], garble: Garble) -> List<u8> {
  var answer = copy bytes
  match garble {
    :all_ones => answer.fill(0xff)
    :flipped_bit(bit) => answer[bit / 8 % bytes.size] ^= 1 << (bit % 8)
  }

  answer
}

test "an update keeps my other settings, whichever of its reads is wrong" {
  (address, bytes): (Size, List<u8>) = each((7, ['4']), (1000, List.filled(10, u8(0xff))))
  garble: Garble = each(:all_ones, :flipped_bit(0), :flipped_bit(57))
  var chip = new_driver(), wanted = settings("3")
  wanted[address..address + bytes.size].copy_from(bytes)
  store_settings()
  chip.update(address, bytes)

  for reads_left in 0..Bus.read.calls.size {
    store_settings()
    fault = with Bus = OneWrongRead { reads_left, garble } {
      fault_of(() => chip.update(address, bytes))
    }

    if fault is not none { chip.update(address, bytes) }
    expect Bus.memory[..spare] == wanted and chip.read(0, 1010) == wanted[..1010]
  }
}

test "a missed read of the serial number stops an update before it changes anything" {
  store_settings()
  var chip = new_driver()

  // The record is read twice, and then come the three pages before the serial number's.
  with Bus = OneWrongRead { reads_left: 2 + 3, garble: :all_ones } {
    expect chip.update(7, "4") fails Fault.misread(1000)
  }

  expect Bus.read.calls.find_where(call => call.args.address == 768) == 2 + 3
  expect Bus.write_enable never called
}

test "a missed read of the record doesn't let a write into the unfinished sector" {
  make_the_cut()
  var chip = new_driver()
  write_enables = Bus.write_enable.calls.size
  with Bus = OneWrongRead { reads_left: 0, garble: :all_ones } {
    expect chip.write(2000, "x") fails Fault.misread(spare)
  }

  expect Bus.write_enable.calls.size == write_enables
}

test "a missed read of the record doesn't let a read see the unfinished sector's own bytes" {
  make_the_cut()
  var chip = new_driver()
  with Bus = OneWrongRead { reads_left: 0, garble: :all_ones } {
    expect chip.read(1000, 10) fails Fault.misread(spare)
  }

  expect chip.read(1000, 10) == "serial=A17".bytes
}

test "a missed read of the record doesn't let an update overwrite the copy" {
  make_the_cut()
  var chip = new_driver()
  with Bus = OneWrongRead { reads_left: 0, garble: :all_ones } {
    expect chip.update(4096, "LOG") fails Fault.misread(spare)
  }

  chip.update(4096, "LOG")
  expect chip.read(1000, 10) == "serial=A17".bytes and chip.read(4096, 3) == "LOG".bytes
}

test "one wrong read doesn't make a sector that's right look lost, when its copy is bad" {
  cut_the_change(:erase(spare), :nothing)
  spoil_the_copy()
  var chip = new_driver()
  before = copy Bus.memory
  earlier_reads = Bus.read.calls.size
  expect chip.recover() == 0

  for reads_left in 0..Bus.read.calls.size - earlier_reads {
    Bus.memory = before
    with Bus = OneWrongRead { reads_left, garble: :flipped_bit(0) } {
      expect chip.recover() fails Fault(fault) and fault is :misread(_) | :not_stored(_)
    }

    expect chip.read(0, 4096) == settings("4")[..4096]
  }
}

test "a call with one wrong read does as it would with none, or stops and can be repeated" (
  scene: Scene,
  call: Call,
  garble: Garble,
) {
  var chip = scene.driver()
  with Bus = scene.chip(:scatter(1)) {
    before = copy Bus.memory
    earlier_reads = Bus.read.calls.size
    var sound = Changes {}
    answer = with Bus = edit sound { call.make(edit chip) }
    wanted = copy Bus.memory[..small_spare]

    // The other calls look in the spare first, and their own range isn't covered.
    covered_reads = Bus.read.calls[earlier_reads..].count(
      read => call is :update(_) | :recover or read.args.address >= small_spare
    )

    for reads_left in 0..covered_reads {
      Bus.memory = before
      var changes = Changes {}
      fault = with Bus = edit changes, Bus = OneWrongRead { reads_left, garble } {
        fault_of(() => {
          told = call.make(edit chip)
          expect told == answer
        })
      }

      expect changes.sent == sound.sent.first_items(changes.sent.size)
      if fault is not none { _ = call.make(edit chip) } else { expect changes.sent == sound.sent }
      expect Bus.memory[..small_spare] == wanted
    }
  }
}
