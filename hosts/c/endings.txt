이 가 께서 은 는 을 를 의
에 에서 에게 에게서 께 한테 한테서 엔 로 으로 부터 까지
와 과 랑 이랑 하고 나 이나
도 만 밖에 마다 조차 마저 처럼 보다
들 요 이요 야 이야 아 이다 예요 이에요 입니다 라고 이라고
ㅋ ㅎ ㅠ ㅜ ㄷ
