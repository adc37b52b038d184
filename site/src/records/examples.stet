// Invented stones, which a first visit begins with.
import ./stone { Stone, marked_stone }

const couple = marked_stone(
  """
    Ś. † P.
    JAN
    zm. 3 maja 1912 r.
    żył lat 70

    ZOFIA z Wróblów
    ur. 14 II 18?6
    zm. 1925 r.
    w 70 roku życia

    ŁĘCCY
    Pokój ich duszom
    """,
  [
    (0, :given_name, "JAN"), (0, :surname, "ŁĘCCY"), (0, :death, "3 maja 1912"),
    (0, :age, "żył lat 70"), (1, :given_name, "ZOFIA"), (1, :surname, "ŁĘCCY"),
    (1, :maiden_name, "z Wróblów"), (1, :birth, "14 II 18?6"), (1, :death, "1925"),
    (1, :age, "w 70 roku życia"),
  ],
)

const masons_slip = marked_stone(
  """
    Tu spoczywa
    Józef Wróbel
    * 19.III.1831
    † 2.XI.1893
    przeżywszy lat 72

    i wnuczka jego
    Helenka Wróblówna
    † ?4 stycznia 1894
    żyła 6 tygodni
    """,
  [
    (0, :given_name, "Józef"), (0, :surname, "Wróbel"), (0, :birth, "19.III.1831"),
    (0, :death, "2.XI.1893"), (0, :age, "przeżywszy lat 72"), (1, :given_name, "Helenka"),
    (1, :surname, "Wróblówna"), (1, :death, "?4 stycznia 1894"), (1, :age, "żyła 6 tygodni"),
  ],
)

const unmarked = """
  D. O. M.
  Bronisława z Żaków
  ŁĘCKA
  zm. 1? października 1907
  w dwudziestej trzeciej
  wiośnie życia

  Prosi o westchnienie
  """

pub const examples: List<Stone> = [
  Stone { ..couple, number: 1, place: "Example: a shared stone" },
  Stone { ..masons_slip, number: 2, place: "Example: a mason's slip" },
  Stone { inscription: unmarked, number: 3, place: "Example: one to try" },
]
