Setiap kisi menyembunyikan sebuah gambar. Angka di samping baris atau di atas kolom menunjukkan
panjang tiap deret kotak terisi, secara berurutan. Di antara dua deret ada paling sedikit satu kotak
kosong. Angka 0 berarti seluruh baris atau kolom itu kosong.

Pada teka-teki dengan beberapa warna, setiap angka memiliki warna dan huruf deretnya. Deret yang
sewarna tetap dipisahkan oleh kotak kosong, tetapi deret yang berbeda warna boleh bersentuhan.

Beberapa teka-teki dimulai dengan sejumlah kotak awal. Kotak yang diwarnai adalah bagian dari
gambar, dan kotak bertanda × adalah kotak kosong.

Anda tidak pernah perlu menebak. Pilih satu baris atau kolom, lalu pikirkan semua cara menempatkan
deretnya. Jika sebuah kotak selalu sama dalam semua cara itu, tandai kotak tersebut. Misalnya, deret
sepanjang 4 dalam baris berisi 5 kotak pasti menutupi tiga kotak di tengah. Lalu lanjutkan ke baris
atau kolom yang melintasi kotak yang baru ditandai.

Jika ada beberapa warna, catat juga warna yang tidak mungkin untuk sebuah kotak. Jika barisnya
menyingkirkan warna A dan kolomnya menyingkirkan warna B, mungkin hanya tersisa satu pilihan.

Jika Anda buntu, tersedia hingga tiga tahap petunjuk. Setiap petunjuk memperlihatkan kemajuan sampai
tahap itu dan menunjuk baris atau kolom yang bisa dilanjutkan. Cobalah dahulu sebelum memutar buku
untuk membaca jawabannya. Hitung kotak dari kiri untuk baris, dan dari atas untuk kolom.

Petunjuk pertama dimulai dari teka-teki seperti yang tercetak. Jika tidak ada satu baris atau kolom
pun yang memastikan sebuah kotak, petunjuk itu menunjuk satu baris dan satu kolom, yang bersama-sama
memastikan kotak di persilangannya. Jika kotak seperti itu tidak ada, petunjuk itu menunjuk satu
baris atau kolom, dan menyebutkan warna yang tidak mungkin untuk kotak-kotaknya.
