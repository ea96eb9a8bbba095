import ./model { End, Model }

test "interrupted operations are shown step by step, and undecided candidates are counted" {
  model = Model { capacity: 2, enqueue: End { sync: :plain }, dequeue: End { sync: :cas } }
  text = """
    thread A: enqueue 1, dequeue
    thread B: enqueue 2, dequeue
    run A 3
    run B 7
    run A 5
    run B 3

    """
  found = finding.confirm(model, text) else panic("one of the values is lost")
  recorded = Cost { operations: 2000, preemptions: 1000 }
  expect report(found, recorded, Counts { tried: 1234, undecided: 2 }) == """
    # Recorded: 2,000 operations, 1,000 preemptions
    # Smallest: 4 operations, 2 preemptions
    # Candidates tried: 1,234, of which 2 couldn't be decided

    {text}
    #  step  A                   B
    #        enqueue 1
    #     1    load tail: 0
    #     2    load head: 0
    #     3    write slot 0 = 1
    #        ... preempted
    #   4-7                      enqueue 2 -> ok
    #                            dequeue
    #     8                        load head: 0
    #     9                        load tail: 1
    #    10                        read slot 0: 2
    #                            ... preempted
    #    11    store tail = 1
    #        -> ok
    # 12-15  dequeue -> 2
    #    16                        cas head 0 fails
    #    17                        load head: 1
    #    18                        load tail: 1
    #                            -> empty (!)

    # (!) No sequential order explains B's dequeue -> empty, at steps 8-18.
    # In an order that explains the earlier answers, a plain queue holds [1, 2] and answers 1.

    """
}
