// Why a finder comes to each match by keys, in order.

part of loose
