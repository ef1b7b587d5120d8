import system { FakeLog, FakeStdout }

test "the five statements are the five things that really happened" {
  var stdout = FakeStdout.new()
  code = with Console = edit stdout, Log = FakeLog.new() { main() }
  expect code == 0
  expect stdout.out.utf8_lossy().contains("""
    everything up 10% (+1,200,425)
      except drinks down 50% (-1,643,103)
        except drinks / tea unchanged (0)
      except frozen down 30% (-1,314,450)
      except produce / berries down 75% (-799,444.5)
    """)
}
