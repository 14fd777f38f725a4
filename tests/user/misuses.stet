// Each of these could mix two calls' commands, or split a write by the wrong page size. The
// compiler has to refuse each line that ends in a comment, with the error that's named there.
import acme/flash { Flash, Geometry }

fn duplicate(take chip: Flash) -> (Flash, Flash) { (chip, chip) }  // borrow-conflict

fn read_shared(chip: Flash) { _ = chip.read(0, 1) }  // immutable

fn write_shared(chip: Flash) { chip.write(0, [1]) }  // immutable

fn erase_shared(chip: Flash) { chip.erase(0, 4096) }  // immutable

fn resize(edit chip: Flash, geometry: Geometry) { chip.geometry = geometry }  // private-field
