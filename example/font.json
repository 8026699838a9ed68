{
  "family": "DejaVu Sans",
  "units_per_em": 2048,
  "regular": {
    " ": 651, "!": 821, "\"": 942, "#": 1716, "$": 1303, "%": 1946, "&": 1597,
    "'": 563, "(": 799, ")": 799, "*": 1024, "+": 1716, ",": 651, "-": 739,
    ".": 651, "/": 690, "0": 1303, "1": 1303, "2": 1303, "3": 1303, "4": 1303,
    "5": 1303, "6": 1303, "7": 1303, "8": 1303, "9": 1303, ":": 690, ";": 690,
    "<": 1716, "=": 1716, ">": 1716, "?": 1087, "@": 2048, "A": 1401, "B": 1405,
    "C": 1430, "D": 1577, "E": 1294, "F": 1178, "G": 1587, "H": 1540, "I": 604,
    "J": 604, "K": 1343, "L": 1141, "M": 1767, "N": 1532, "O": 1612, "P": 1235,
    "Q": 1612, "R": 1423, "S": 1300, "T": 1251, "U": 1499, "V": 1401, "W": 2025,
    "X": 1403, "Y": 1251, "Z": 1403, "[": 799, "\\": 690, "]": 799, "^": 1716,
    "_": 1024, "`": 1024, "a": 1255, "b": 1300, "c": 1126, "d": 1300, "e": 1260,
    "f": 721, "g": 1300, "h": 1298, "i": 569, "j": 569, "k": 1186, "l": 569,
    "m": 1995, "n": 1298, "o": 1253, "p": 1300, "q": 1300, "r": 842, "s": 1067,
    "t": 803, "u": 1298, "v": 1212, "w": 1675, "x": 1212, "y": 1212, "z": 1075,
    "{": 1303, "|": 690, "}": 1303, "~": 1716, "\u00a0": 651, "Á": 1401, "É": 1294,
    "Í": 604, "Ó": 1612, "Ú": 1499, "á": 1255, "é": 1260, "í": 569, "ó": 1253,
    "ú": 1298, "Ñ": 1532, "ñ": 1298, "Ą": 1401, "ą": 1255, "Ę": 1294, "ę": 1260,
    "Į": 604, "į": 569, "Ǫ": 1612, "ǫ": 1253, "Č": 1430, "č": 1126, "Š": 1300,
    "š": 1067, "Ž": 1403, "ž": 1075, "Ł": 1151, "ł": 582, "Ŋ": 1532, "ŋ": 1298,
    "ʼ": 651, "ʔ": 1045, "’": 651, "“": 1061, "”": 1061, "\u0300": 0, "\u0301": 0,
    "\u0304": 0, "\u0328": 0
  },
  "bold": {
    " ": 713, "!": 934, "\"": 1067, "#": 1716, "$": 1425, "%": 2052, "&": 1786,
    "'": 627, "(": 936, ")": 936, "*": 1071, "+": 1716, ",": 778, "-": 850,
    ".": 778, "/": 748, "0": 1425, "1": 1425, "2": 1425, "3": 1425, "4": 1425,
    "5": 1425, "6": 1425, "7": 1425, "8": 1425, "9": 1425, ":": 819, ";": 819,
    "<": 1716, "=": 1716, ">": 1716, "?": 1188, "@": 2048, "A": 1585, "B": 1561,
    "C": 1503, "D": 1700, "E": 1399, "F": 1399, "G": 1681, "H": 1714, "I": 762,
    "J": 762, "K": 1587, "L": 1305, "M": 2038, "N": 1714, "O": 1741, "P": 1501,
    "Q": 1741, "R": 1577, "S": 1475, "T": 1397, "U": 1663, "V": 1585, "W": 2259,
    "X": 1579, "Y": 1483, "Z": 1485, "[": 936, "\\": 748, "]": 936, "^": 1716,
    "_": 1024, "`": 1024, "a": 1382, "b": 1466, "c": 1214, "d": 1466, "e": 1389,
    "f": 891, "g": 1466, "h": 1458, "i": 702, "j": 702, "k": 1362, "l": 702,
    "m": 2134, "n": 1458, "o": 1407, "p": 1466, "q": 1466, "r": 1010, "s": 1219,
    "t": 979, "u": 1458, "v": 1335, "w": 1892, "x": 1321, "y": 1335, "z": 1192,
    "{": 1458, "|": 748, "}": 1458, "~": 1716, "\u00a0": 713, "Á": 1585, "É": 1399,
    "Í": 762, "Ó": 1741, "Ú": 1663, "á": 1382, "é": 1389, "í": 702, "ó": 1407,
    "ú": 1458, "Ñ": 1714, "ñ": 1458, "Ą": 1585, "ą": 1382, "Ę": 1399, "ę": 1389,
    "Į": 762, "į": 702, "Ǫ": 1741, "ǫ": 1407, "Č": 1503, "č": 1214, "Š": 1475,
    "š": 1219, "Ž": 1485, "ž": 1192, "Ł": 1315, "ł": 760, "Ŋ": 1714, "ŋ": 1458,
    "ʼ": 778, "ʔ": 1173, "’": 778, "“": 1346, "”": 1346, "\u0300": 0, "\u0301": 0,
    "\u0304": 0, "\u0328": 0
  }
}
