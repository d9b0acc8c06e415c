// The widths of DejaVu Sans's characters by code point, in hundredths of an em, rounded up. One
// that the font lacks counts as its widest. scripts/font_widths.py writes this file.

pub const widest_regular = 188

pub const regular: List<u8> = [
  188, 188, 188, 188, 188, 188, 188, 188, 188, 188, 188, 188, 188, 188, 188, 188, 188, 188, 188,
  188, 188, 188, 188, 188, 188, 188, 188, 188, 188, 188, 188, 188, 32, 41, 46, 84, 64, 96, 78, 28,
  40, 40, 50, 84, 32, 42, 32, 34, 64, 64, 64, 64, 64, 64, 64, 64, 64, 64, 34, 34, 84, 84, 84, 54,
  100, 72, 69, 72, 78, 64, 58, 78, 76, 30, 30, 66, 59, 87, 75, 82, 63, 82, 70, 66, 62, 74, 69, 99,
  69, 62, 69, 40, 34, 40, 84, 50, 50, 62, 64, 55, 64, 62, 39, 64, 64, 28, 28, 58, 28, 98, 64, 64,
  64, 64, 46, 53, 40, 64, 60, 82, 60, 60, 53, 64, 34, 64, 84, 188, 188, 188, 188, 188, 188, 188,
  188, 188, 188, 188, 188, 188, 188, 188, 188, 188, 188, 188, 188, 188, 188, 188, 188, 188, 188,
  188, 188, 188, 188, 188, 188, 188, 32, 41, 64, 64, 64, 64, 34, 50, 50, 100, 48, 69, 84, 37, 100,
  50, 50, 84, 41, 41, 50, 64, 64, 32, 50, 41, 48, 62, 97, 97, 97, 54, 72, 72, 72, 72, 72, 69, 98,
  72, 64, 64, 64, 64, 30, 30, 30, 30, 78, 75, 82, 82, 82, 82, 82, 84, 79, 74, 74, 74, 74, 62, 61,
  65, 62, 62, 62, 62, 62, 62, 99, 55, 62, 62, 62, 62, 28, 28, 28, 28, 62, 64, 64, 64, 64, 64, 64,
  84, 62, 64, 64, 64, 64, 60, 64, 60, 72, 62, 72, 62, 72, 62, 72, 55, 70, 55, 70, 55, 72, 55, 78,
  64, 78, 64, 64, 62, 64, 62, 64, 62, 64, 62, 64, 62, 78, 64, 78, 64, 78, 64, 78, 64, 76, 64, 92,
  70, 30, 28, 30, 28, 30, 28, 30, 28, 30, 28, 59, 56, 30, 28, 66, 58, 58, 59, 28, 56, 28, 59, 38,
  56, 35, 57, 29, 75, 64, 75, 64, 75, 64, 82, 75, 64, 79, 62, 79, 62, 79, 62, 107, 103, 70, 46, 70,
  42, 70, 46, 64, 53, 64, 53, 66, 53, 66, 53, 62, 40, 62, 40, 62, 40, 74, 64, 74, 64, 74, 64, 74,
  64, 74, 64, 74, 64, 99, 82, 62, 60, 62, 69, 53, 69, 53, 69, 53, 36, 64, 74, 69, 64, 69, 64, 71,
  70, 55, 78, 82, 69, 64, 62, 64, 79, 62, 58, 36, 78, 69, 99, 36, 30, 75, 58, 28, 60, 98, 75, 64,
  79, 92, 62, 95, 76, 66, 64, 70, 64, 53, 64, 34, 40, 62, 40, 62, 86, 64, 77, 73, 75, 74, 69, 53,
  67, 67, 58, 53, 64, 67, 58, 52, 64, 30, 50, 46, 30, 143, 130, 116, 84, 79, 46, 94, 93, 80, 69, 62,
  30, 28, 79, 62, 74, 64, 74, 64, 74, 64, 74, 64, 74, 64, 62, 69, 62, 69, 62, 98, 99, 78, 64, 78,
  64, 66, 58, 79, 62, 79, 62, 67, 58, 28, 143, 130, 116, 78, 64, 112, 69, 75, 64, 69, 62, 98, 99,
  79, 62, 69, 62, 69, 62, 64, 62, 64, 62, 30, 28, 30, 28, 79, 62, 79, 62, 70, 42, 70, 42, 74, 64,
  74, 64, 64, 53, 62, 40, 63, 53, 76, 64, 74, 84, 70, 62, 69, 53, 69, 62, 64, 62, 79, 62, 79, 62,
  79, 62, 79, 62, 62, 60, 48, 85, 48, 28, 100, 100, 69, 70, 55, 56, 62, 53, 53, 61, 48, 69, 74, 69,
  64, 62, 30, 28, 79, 64, 70, 42, 62, 60, 61, 64, 64, 64, 55, 55, 64, 70, 62, 62, 82, 55, 54, 78,
  67, 28, 70, 64, 63, 60, 60, 64, 64, 64, 28, 34, 38, 40, 49, 28, 71, 98, 98, 98, 65, 65, 64, 62,
  86, 73, 66, 42, 42, 42, 42, 42, 54, 54, 61, 61, 53, 34, 34, 47, 34, 40, 40, 64, 62, 60, 60, 82,
  60, 62, 53, 53, 58, 58, 52, 52, 52, 52, 79, 58, 67, 71, 66, 30, 67, 51, 73, 52, 52, 102, 106, 102,
  84, 61, 78, 85, 71, 66, 52, 52, 67, 67, 41, 40, 18, 26, 30, 30, 38, 52, 38, 28, 46, 32, 32, 32,
  31, 31, 37, 37, 50, 50, 50, 50, 50, 50, 28, 50, 50, 50, 28, 50, 50, 50, 34, 34, 31, 31, 50, 50,
  39, 32, 50, 50, 50, 50, 50, 50, 32, 50, 43, 17, 38, 45, 37, 50, 50, 50, 50, 50, 188, 188, 50, 50,
  52, 188, 188, 188, 188, 50, 188, 188, 188, 50, 188, 188, 188, 188, 188, 188, 188, 188, 0, 0, 0, 0,
  0, 0, 0, 0, 0, 0, 0, 0, 0, 0, 0, 0, 0, 0, 0, 0, 0, 0, 0, 0, 0, 0, 0, 0, 0, 0, 0, 0, 0, 0, 0, 0, 0,
  0, 0, 0, 0, 0, 0, 0, 0, 0, 0, 0, 0, 0, 0, 0, 0, 0, 0, 0, 0, 0, 0, 0, 0, 0, 0, 0, 0, 0, 0, 0, 0, 0,
  0, 0, 0, 0, 0, 0, 0, 0, 0, 0, 188, 0, 0, 0, 188, 188, 188, 0, 0, 188, 0, 188, 0, 0, 0, 0, 0, 0, 0,
  188, 188, 188, 188, 188, 188, 188, 188, 188, 188, 188, 188, 188, 66, 57, 87, 65, 28, 28, 75, 65,
  188, 188, 50, 55, 55, 55, 34, 30, 188, 188, 188, 188, 50, 50, 70, 32, 75, 88, 41, 188, 82, 188,
  83, 83, 34, 69, 69, 56, 69, 64, 69, 76, 79, 30, 66, 69, 87, 75, 64, 79, 76, 61, 188, 64, 62, 62,
  79, 69, 79, 77, 30, 62, 66, 55, 64, 34, 58, 66, 64, 60, 62, 55, 55, 64, 62, 34, 59, 60, 64, 56,
  56, 62, 61, 64, 59, 64, 61, 58, 66, 58, 66, 84, 34, 58, 62, 58, 84, 66, 62, 62, 70, 85, 70, 66,
  84, 67, 79, 62, 65, 59, 58, 46, 66, 66, 87, 63, 94, 84, 76, 66, 80, 62, 69, 61, 77, 63, 70, 62,
  62, 54, 67, 64, 55, 28, 79, 62, 62, 61, 64, 70, 87, 66, 64, 71, 70, 71, 64, 64, 79, 61, 70, 64,
  30, 30, 30, 110, 105, 79, 71, 75, 61, 76, 69, 69, 69, 61, 79, 64, 108, 65, 75, 75, 71, 76, 87, 76,
  79, 76, 61, 70, 62, 61, 87, 69, 78, 69, 107, 110, 84, 89, 69, 70, 108, 70, 62, 62, 59, 53, 70, 62,
  91, 54, 65, 65, 61, 64, 76, 66, 62, 66, 64, 55, 59, 60, 86, 60, 69, 60, 92, 95, 71, 79, 59, 55,
  85, 61, 62, 62, 63, 53, 55, 53, 28, 28, 28, 91, 90, 66, 61, 65, 60, 66, 94, 84, 78, 68, 95, 75,
  88, 79, 116, 101, 79, 62, 103, 83, 64, 55, 86, 88, 79, 62, 79, 67, 79, 67, 100, 91, 96, 76, 118,
  103, 94, 84, 70, 55, 51, 0, 0, 0, 0, 0, 42, 42, 78, 68, 69, 59, 61, 64, 61, 53, 68, 60, 63, 53,
  108, 91, 65, 54, 71, 61, 71, 61, 71, 61, 86, 84, 76, 67, 102, 88, 109, 92, 88, 70, 70, 55, 62, 59,
  62, 60, 62, 60, 69, 60, 94, 81, 69, 60, 69, 60, 69, 64, 95, 73, 95, 73, 30, 108, 91, 66, 61, 78,
  68, 76, 67, 78, 69, 69, 60, 89, 78, 28, 69, 62, 69, 62, 98, 99, 64, 62, 79, 62, 79, 62, 108, 91,
  65, 54, 67, 58, 75, 65, 75, 65, 79, 62, 79, 62, 79, 62, 70, 55, 61, 60, 61, 60, 61, 60, 69, 60,
  61, 53, 89, 79, 68, 60, 69, 60, 69, 60,
]

pub const widest_bold = 202

pub const bold: List<u8> = [
  202, 202, 202, 202, 202, 202, 202, 202, 202, 202, 202, 202, 202, 202, 202, 202, 202, 202, 202,
  202, 202, 202, 202, 202, 202, 202, 202, 202, 202, 202, 202, 202, 35, 46, 53, 84, 70, 101, 88, 31,
  46, 46, 53, 84, 38, 42, 38, 37, 70, 70, 70, 70, 70, 70, 70, 70, 70, 70, 40, 40, 84, 84, 84, 59,
  100, 83, 77, 78, 85, 69, 71, 83, 84, 38, 38, 80, 64, 100, 84, 87, 77, 87, 79, 73, 71, 82, 78, 111,
  79, 73, 73, 46, 37, 46, 84, 50, 50, 68, 72, 60, 72, 68, 51, 72, 72, 35, 35, 67, 35, 105, 72, 69,
  72, 72, 54, 60, 48, 72, 66, 93, 65, 66, 59, 72, 37, 72, 84, 202, 202, 202, 202, 202, 202, 202,
  202, 202, 202, 202, 202, 202, 202, 202, 202, 202, 202, 202, 202, 202, 202, 202, 202, 202, 202,
  202, 202, 202, 202, 202, 202, 202, 35, 46, 70, 70, 64, 70, 37, 50, 50, 100, 57, 65, 84, 42, 100,
  50, 50, 84, 44, 44, 50, 74, 64, 38, 50, 44, 57, 65, 104, 104, 104, 59, 83, 83, 83, 83, 83, 78,
  109, 78, 69, 69, 69, 69, 38, 38, 38, 38, 86, 84, 87, 87, 87, 87, 87, 84, 87, 82, 82, 82, 82, 73,
  74, 72, 68, 68, 68, 68, 68, 68, 105, 60, 68, 68, 68, 68, 35, 35, 35, 35, 69, 72, 69, 69, 69, 69,
  69, 84, 69, 72, 72, 72, 72, 66, 72, 66, 83, 68, 83, 68, 83, 68, 78, 60, 78, 60, 78, 60, 78, 60,
  85, 72, 86, 72, 69, 68, 69, 68, 69, 68, 69, 68, 69, 68, 83, 72, 83, 72, 83, 72, 83, 72, 84, 72,
  98, 80, 38, 35, 38, 35, 38, 35, 38, 35, 38, 35, 75, 69, 38, 35, 78, 67, 67, 64, 35, 64, 35, 64,
  48, 64, 56, 65, 38, 84, 72, 84, 72, 84, 72, 99, 84, 72, 86, 69, 86, 69, 86, 69, 117, 110, 79, 54,
  78, 50, 79, 54, 73, 60, 73, 60, 73, 60, 73, 60, 69, 48, 71, 48, 69, 48, 82, 72, 82, 72, 82, 72,
  82, 72, 82, 72, 82, 72, 111, 93, 73, 66, 73, 73, 59, 73, 59, 73, 59, 44, 72, 82, 77, 72, 77, 72,
  74, 74, 60, 84, 88, 76, 72, 69, 69, 85, 70, 69, 44, 83, 80, 105, 44, 39, 78, 67, 37, 60, 105, 84,
  72, 86, 88, 69, 109, 92, 79, 72, 78, 73, 60, 69, 56, 48, 71, 48, 69, 84, 72, 86, 82, 80, 78, 73,
  59, 78, 78, 65, 59, 70, 78, 65, 58, 72, 38, 66, 55, 38, 156, 142, 130, 101, 98, 69, 121, 118, 106,
  78, 68, 38, 35, 86, 69, 82, 72, 82, 72, 82, 72, 82, 72, 82, 72, 68, 78, 68, 78, 68, 109, 105, 83,
  72, 83, 72, 78, 67, 86, 69, 86, 69, 78, 59, 35, 156, 142, 130, 83, 72, 129, 79, 84, 72, 78, 68,
  109, 105, 86, 69, 78, 68, 78, 68, 69, 68, 69, 68, 38, 35, 38, 35, 86, 69, 86, 69, 78, 50, 78, 50,
  82, 72, 82, 72, 73, 60, 69, 48, 70, 61, 84, 72, 84, 87, 81, 66, 73, 59, 78, 68, 69, 68, 86, 69,
  86, 69, 86, 69, 86, 69, 73, 66, 50, 87, 52, 35, 109, 109, 78, 74, 60, 64, 69, 60, 59, 79, 62, 77,
  82, 78, 69, 68, 38, 35, 87, 80, 78, 50, 73, 66, 68, 72, 72, 72, 60, 60, 72, 80, 68, 68, 88, 56,
  55, 82, 74, 35, 80, 72, 63, 65, 64, 72, 72, 72, 55, 45, 55, 56, 70, 35, 85, 105, 105, 105, 72, 80,
  71, 69, 91, 69, 80, 54, 54, 65, 50, 50, 60, 60, 65, 65, 60, 42, 44, 61, 56, 48, 48, 93, 78, 67,
  66, 93, 66, 73, 70, 69, 65, 65, 58, 58, 58, 58, 86, 64, 74, 69, 70, 35, 74, 54, 80, 58, 58, 116,
  122, 116, 98, 77, 93, 103, 87, 78, 60, 42, 68, 79, 46, 46, 22, 32, 32, 32, 42, 60, 42, 31, 53, 42,
  38, 38, 37, 37, 33, 33, 50, 50, 50, 50, 50, 50, 31, 50, 50, 50, 31, 50, 50, 50, 34, 34, 37, 37,
  50, 50, 42, 33, 50, 50, 50, 50, 50, 50, 36, 50, 42, 22, 39, 42, 33, 50, 50, 50, 50, 50, 202, 202,
  50, 50, 66, 202, 202, 202, 202, 50, 202, 202, 202, 50, 202, 202, 202, 202, 202, 202, 202, 202, 0,
  0, 0, 0, 0, 0, 0, 0, 0, 0, 0, 0, 0, 0, 0, 0, 0, 0, 0, 0, 0, 0, 0, 0, 0, 0, 0, 0, 0, 0, 0, 0, 0, 0,
  0, 0, 0, 0, 0, 0, 0, 0, 0, 0, 0, 0, 0, 0, 0, 0, 0, 0, 0, 0, 0, 0, 0, 0, 0, 0, 0, 0, 0, 0, 0, 0, 0,
  0, 0, 0, 0, 0, 0, 0, 0, 0, 0, 0, 0, 0, 202, 0, 0, 0, 202, 202, 202, 0, 0, 202, 0, 202, 0, 0, 0, 0,
  0, 0, 0, 202, 202, 202, 202, 202, 202, 202, 202, 202, 202, 202, 202, 202, 70, 57, 103, 84, 31, 31,
  84, 71, 202, 202, 50, 60, 55, 55, 40, 38, 202, 202, 202, 202, 45, 50, 80, 38, 85, 101, 57, 202,
  90, 202, 98, 90, 39, 78, 77, 64, 78, 69, 73, 84, 86, 38, 78, 78, 100, 84, 64, 86, 84, 74, 202, 69,
  69, 73, 86, 78, 85, 86, 38, 73, 69, 56, 72, 39, 68, 69, 72, 69, 69, 56, 60, 72, 69, 39, 72, 64,
  74, 69, 60, 69, 80, 72, 60, 78, 64, 68, 79, 65, 80, 87, 39, 68, 69, 68, 87, 78, 66, 67, 75, 99,
  75, 80, 87, 75, 86, 69, 74, 60, 69, 50, 71, 66, 92, 63, 110, 84, 84, 72, 93, 75, 74, 66, 79, 68,
  76, 72, 69, 59, 75, 72, 60, 35, 86, 65, 65, 74, 72, 74, 100, 74, 72, 70, 74, 70, 69, 69, 88, 64,
  74, 73, 38, 38, 38, 116, 113, 88, 82, 84, 78, 84, 78, 77, 77, 64, 90, 69, 123, 72, 84, 84, 82, 84,
  100, 84, 86, 84, 74, 74, 69, 78, 100, 78, 93, 81, 124, 133, 94, 104, 77, 74, 118, 78, 68, 70, 64,
  53, 81, 68, 100, 59, 71, 71, 68, 74, 82, 70, 69, 70, 72, 60, 58, 66, 100, 65, 75, 69, 107, 111,
  76, 91, 64, 60, 98, 65, 68, 68, 72, 53, 60, 60, 35, 35, 35, 100, 96, 74, 68, 71, 66, 70, 110, 87,
  85, 74, 102, 84, 100, 84, 136, 113, 86, 69, 124, 101, 70, 56, 108, 107, 86, 69, 86, 70, 86, 70,
  115, 105, 108, 87, 141, 118, 110, 87, 74, 60, 66, 0, 0, 0, 0, 0, 42, 42, 96, 81, 77, 62, 74, 72,
  64, 53, 67, 55, 81, 67, 123, 100, 72, 59, 78, 68, 82, 68, 82, 68, 102, 83, 96, 81, 111, 88, 128,
  102, 96, 86, 74, 60, 69, 58, 73, 66, 73, 66, 78, 65, 112, 101, 81, 69, 81, 69, 81, 72, 103, 81,
  103, 81, 38, 123, 100, 78, 63, 96, 81, 84, 70, 96, 81, 81, 69, 112, 94, 35, 78, 68, 78, 68, 109,
  105, 69, 68, 85, 68, 85, 68, 123, 100, 72, 59, 78, 65, 84, 71, 84, 71, 86, 69, 86, 69, 86, 69, 74,
  60, 78, 66, 78, 66, 78, 66, 81, 69, 64, 53, 104, 91, 67, 55, 78, 65, 78, 65,
]
