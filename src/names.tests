import server/scenarios { CommandResult, run_command, write_file }
import ./job { pay, with_job }

test "Weiß and Weiss are two shearers, whose capitals are WEIẞ and WEISS" with scenarios {
  input = """
    stand 1: reset, shearer Weiß, class ewes
    stand 1: reads 30, shearer Weiss
    stand 1: reads 50, shearer WEIẞ
    stand 1: reads 54, shearer WEISS
    stand 1: reads 55
    """
  stdout = """
    Shearer  Class  Head    Rate     Pay
    Weiss    ewes     21  200.00   42.00
    Weiss    all:     21           42.00
    Weiß     ewes     34  200.00   68.00
    Weiß     all:     34           68.00
    all:     ewes     55          110.00
    all:     all:     55          110.00

    """
  with_job(() => {
    write_file("rates.txt", "class ewes: 200\nshearer Weiß\nshearer Weiss\n")
    expect pay("", input) == CommandResult { stdout }
    expect run_command("", input: input).stdout
      == "Shearer  Class  Head\nWeiss    ewes     21\nWeiß     ewes     34\n"
  })
}
