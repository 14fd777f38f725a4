import acme/flash { Fault, Refusal }

// Makes a call, and prints how it ended.
pub fn report(call: fn() fails Fault | Refusal) {
  call() catch e {
    Console.print("=> {e}")
    return
  }

  Console.print("=> done")
}
