const geometry = Geometry { sector_size: 512, sectors: 4 }

fn write_sevens(sector: Int) {
  expect Storage.write(sector, [u8(7); 512]) is :started and Storage.poll() is :done
}

test "a power cut keeps what was flushed, and may keep, lose or garble the rest" {
  var outcomes = Set<Text>()
  for seed in 0..20 {
    var flash = SimulatedStorage.new(geometry, seed), sector = [u8(0); 512]
    with Storage = edit flash {
      write_sevens(0)
      expect Storage.flush() is :started and Storage.poll() is :done
      write_sevens(1)
      expect Storage.read(1, edit sector) is :done and sector == [u8(7); 512]
    }

    flash.cut_power()
    expect flash.medium[..512].all(byte => byte == 7)
    expect flash.medium[1024..].all(byte => byte == 0xff)
    outcomes.add(match flash.medium[512..1024].count(byte => byte == 7) {
      0 => "lost"
      512 => "kept"
      else => "garbled"
    })
  }

  expect outcomes.size == 3
}

test "an operation can be slow, and then fail" {
  var flash = SimulatedStorage.new(geometry)
  flash.latency = 1
  flash.failing.add(1)
  with Storage = edit flash {
    expect Storage.flush() is :started and Storage.poll() is :busy and Storage.poll() is :failed
  }
}

test "a sector can be unreadable until it's written" {
  var flash = SimulatedStorage.new(geometry), sectors = [u8(0); 1024]
  flash.unreadable.add(2)
  with Storage = edit flash {
    expect Storage.read(0, edit sectors) is :done and Storage.read(1, edit sectors) is :failed
    write_sevens(2)
    expect Storage.read(1, edit sectors) is :done
  }
}
